// The words of the guide: what an egg takes in all, and what to do at each of its steps.
import ./art/figures { has_part }
import ./art/numbering { Place }
import ./art/pattern { Pattern }
import ./rules/covering { Dyeing }
import ./rules/design { Part, Slot }
import ./rules/dye { Dye }
import ./rules/layout { Ring }
import ./rules/motif { Motif }
import ./rules/rinse { obstacle_to_rinse, orange_rinse }
import ./rules/shell { bare_after }
import ./wording { bands_named, fields_named, listed }

// As in "4 baths, 1 dab and 1 rinse".
pub fn dyeings_named(pattern: Pattern) -> Text {
  (dabs, rinses) = (pattern.dabs.size, pattern.cleanings().rinses)
  var counts: List<Text> = [(pattern.dyes().size - dabs).with_noun("bath", "baths")]
  if dabs > 0 { counts.push(dabs.with_noun("dab", "dabs")) }
  if rinses > 0 { counts.push(rinses.with_noun("rinse", "rinses")) }
  listed(counts)
}

pub data Instruction { title: Text, advice: Text, items: List<Text> = [] }

pub fn instruction_for(pattern: Pattern, step: Int) -> Instruction {
  bare = bare_after(pattern.steps[..step])
  match pattern.steps[step] {
    :pencil => Instruction {
      title: "Pencil the guidelines",
      advice: "Start with a clean white egg. Measure along the shell from its pointed end.",
      items: guidelines(pattern),
    }
    :wax(regions) => waxing(pattern, regions, step == pattern.last_step() - 1)
    :wash => washing(pattern, step, bare)
    :rinse => Instruction {
      title: "Rinse in orange",
      advice: "This rinse strips the {name_of(bare)}. Put the egg in the orange jar for a moment, and pat it dry.",
    }
    :dip(dye) => dipping(dye, bare)
    :dab(dye, regions) => Instruction {
      title: "Dab on {name_of(dye)}",
      advice: "Use a swab, and color only these parts. Let them dry.",
      items: parts_named(pattern, regions),
    }
    :melt => Instruction {
      title: "Melt off the wax",
      advice: "Warm the egg beside a flame, a little at a time, and wipe it clean.",
    }
  }
}

fn name_of(dye: Dye) -> Text { dye.title.lower_ascii() }

fn guidelines(pattern: Pattern) -> List<Text> {
  depths = pattern.rings[1..].map(ring => ring.top.to_fixed(1))
  circles = if depths.is_empty() { [] } else { ["Circle the egg at {listed(depths)} mm"] }
  circles + by_band(pattern.rings.map(spacing))
}

fn spacing(ring: Ring) -> Text {
  match ring.band.cut {
    :ribbon if ring.fields[0].fit.drawn == :plain => ""
    :ribbon => "{ring.repeats} equal parts"
    :panels => "{2 * ring.repeats} panels"
    :triangles => "{ring.repeats} triangles up and {ring.repeats} down"
    :diamonds => "{ring.repeats} diamonds"
  }
}

fn washing(pattern: Pattern, step: Int, bare: Dye) -> Instruction {
  to_come = pattern.steps[step..].filter_map(later => later.dyeing()?.dye)
  next = to_come.first() else panic("a dye follows a wash")
  var reason = "{next.title} over {name_of(bare)} would turn muddy."
  expects_rinse = pattern.design.wants_rinses and orange_rinse.strips(bare)
  if expects_rinse and obstacle_to_rinse(to_come, pattern.dabs) is some(dye) {
    reason += " A rinse won't do, since {name_of(dye)} can't go on an orange shell."
  }

  Instruction {
    title: "Wash back to white",
    advice: "{reason} Wash the bare shell in cool, soapy water.",
  }
}

fn dipping(dye: Dye, bare: Dye) -> Instruction {
  stripping = if Dyeing { dye }.strips(bare) {
    "This bath strips the {name_of(bare)}. "
  } else {
    ""
  }

  Instruction {
    title: "Dip in {name_of(dye)}",
    advice: "{stripping}Leave it until the color is even, and pat it dry.",
  }
}

fn waxing(pattern: Pattern, regions: [Int], is_last: Bool) -> Instruction {
  Instruction {
    title: "Wax what stays {name_of(pattern.regions[regions[0]].color)}",
    advice: if is_last { "That's all of the shell that's still bare." } else { "" },
    items: parts_named(pattern, regions),
  }
}

fn parts_named(pattern: Pattern, regions: [Int]) -> List<Text> {
  places = regions.map(region => pattern.regions[region].place)
  var items = List<Text>()
  if places.has(:dividers) { items.push("All the dividing lines") }
  if places.has(:outlines) { items.push("The outlines of the motifs") }
  in_bands = List.filled_by(pattern.rings.size, index => {
    things_in(pattern.rings[index], index, places).join("; ")
  })

  items + by_band(in_bands)
}

// One part of what's drawn in a field, such as a clover's dots in the second panels.
data Thing { slot: Slot, motif: Motif, part: Part }

fn things_drawn_in(ring: Ring) -> List<Thing> {
  ring.fields.flat_map(placed => {
    (slot, motif) = (placed.field.slot, placed.fit.drawn)
    Part.all.filter(part => has_part(motif, part)).map(part => Thing { slot, motif, part })
  })
}

// Names each of `places` that's in this ring, and says which fields are meant if that's unclear.
fn things_in(ring: Ring, index: Int, places: [Place]) -> List<Text> {
  drawn = things_drawn_in(ring)
  left_out = drawn.filter(thing => not places.has(:part(index, thing.slot, thing.part)))
  var names = List<Text>()
  for thing in drawn.filter(it => not left_out.has(it)) {
    var name = Text(part_name(thing.motif, thing.part))
    if is_unclear(thing, left_out) {
      name += " in the {fields_named(ring.band, thing.slot).lower_ascii()}"
    }

    if not names.has(name) { names.push(name) }
  }

  names
}

// A name is unclear if it fits something in the band's other fill that's left out of this step.
fn is_unclear(thing: Thing, left_out: [Thing]) -> Bool {
  left_out.any(other => other.slot != thing.slot and name_fits(thing, other))
}

// Takes a text for each band, and says it once for all the bands that share it.
fn by_band(texts: [Text]) -> List<Text> {
  var numbers = Map<Text, List<Int>>()
  for index, text in texts {
    if not text.is_empty() { numbers.get_or_insert(text, []).push(index + 1) }
  }

  numbers.map((text, bands) => "{bands_named(bands)}: {text}")
}

fn part_name(motif: Motif, part: Part) -> Str {
  match part {
    :ground => "the ground"
    :main => names_of(motif).0
    :accent => names_of(motif).1
  }
}

// Whether the name of one part is that of another, or describes it too.
fn name_fits(thing: Thing, other: Thing) -> Bool {
  part_name(thing.motif, thing.part) == part_name(other.motif, other.part)
    or also_fits(thing.motif, thing.part, other.motif, other.part)
}

// What to call a motif's main part, and its accent.
table names_of(motif: Motif) -> (Str, Str) {
  :plain    => ("", "")
  :dot      => ("the dots", "")
  :cross    => ("the crosses", "")
  :ring     => ("the rings", "the rings' centers")
  :spark    => ("the sparks", "")
  :star     => ("the stars' main points", "the stars' accent points")
  :rose     => ("the roses' outer points", "the roses' hearts and rays")
  :windmill => ("the upright sails", "the level sails")
  :sun      => ("the suns' rays and centers", "the suns' rings")
  :clover   => ("the clover leaves", "the clovers' dots")
  :flower   => ("the flowers' petals", "the flowers' centers and dots")
  :twig     => ("the twigs' leaves", "the twigs' stems")
  :sprig    => ("the sprigs' leaves", "the sprigs' stems and buds")
  :wheat    => ("the grains", "the wheat's stalks and whiskers")
  :tulip    => ("the tulips' outer petals", "the tulips' hearts, stems and leaves")
  :fir      => ("the firs", "")
  :horns    => ("the horns", "the horns' dots")
  :stripe   => ("the stripe", "")
  :bar      => ("the bars", "")
  :ripple   => ("the ripple", "")
  :wave     => ("the wave", "the wave's drops")
  :zigzag   => ("the zigzag", "")
  :teeth    => ("the teeth", "")
  :rope     => ("the rope's main strands", "the rope's accent strands")
  :leaf     => ("the leaves", "")
  :petal    => ("the petals", "the petals' hearts")
  :lattice  => ("the lattice", "")
  :net      => ("the net", "")
  :sieve    => ("the sieve", "")
  :checker  => ("the checks", "")
}

// The names that describe a part of another motif, as "the dots" does a clover's.
table also_fits(motif: Motif, part: Part, other: Motif, other_part: Part) -> Bool {
  :dot   | :main   | :clover or :flower or :horns | :accent => true
  :ring  | :main   | :sun                         | :accent => true
  :ring  | :accent | :sun                         | :main   => true
  :leaf  | :main   | :clover or :twig or :sprig   | :main   => true
  :leaf  | :main   | :tulip                       | :accent => true
  :petal | :main   | :flower or :tulip            | :main   => true
  _      | _       | _                            | _       => false
}
