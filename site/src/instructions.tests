import ./art/marks { at }
import ./art/tracing { part_at }
import ./rules/design { Band, Cut, Design, Fill, Height, Slot, numbered }
import ./rules/egg { Egg }
import ./rules/layout { lay_out }
import ./rules/repeats { Repeats, full_turn }
import ./rules/tool { Tool }
import ./starters { Starter, divided, fill, ribbon }
import ./testing/samples { band_of, design_from, design_of, fill_of, plain_ribbon }

fn guide_to(design: Design) -> List<List<Text>> {
  pattern = Pattern(design, 400)
  List.filled_by(pattern.steps.size, step => {
    words = instruction_for(pattern, step)
    [words.title] + words.items
  })
}

test "the guide names everything once, under the color that it keeps" {
  cap = ribbon(10, fill(:petal, :black, :scarlet, :yellow), repeats: 6)
  belt = divided(
    20,
    :panels,
    fill(:ring, :black, :yellow, :scarlet),
    fill(:net, :scarlet, :white, :pink),
    repeats: 3,
  )
  expect guide_to(Design { bands: numbered([cap, belt]) }) == [
    [
      "Pencil the guidelines",
      "Circle the egg at 19.8 and 59.4 mm",
      "Bands 1 and 3: 6 equal parts",
      "Band 2: 6 panels",
    ],
    [
      "Wax what stays white",
      "All the dividing lines",
      "The outlines of the motifs",
      "Band 2: the net",
    ],
    ["Dip in yellow"],
    ["Wax what stays yellow", "Bands 1 and 3: the petals' hearts", "Band 2: the rings"],
    ["Dip in scarlet"],
    [
      "Wax what stays scarlet",
      "Bands 1 and 3: the petals",
      "Band 2: the rings' centers; the ground in the second panels",
    ],
    ["Dip in black"],
    ["Wax what stays black", "Bands 1 and 3: the ground", "Band 2: the ground in the first panels"],
    ["Melt off the wax"],
  ]
}

test "one motif in two colors is told apart by its fields" {
  band = divided(
    20,
    :triangles,
    fill(:dot, :white, :yellow, :pink),
    fill(:dot, :white, :blue, :pink),
    repeats: 4,
  )
  guide = guide_to(Design { bands: [band] })
  expect guide[0] == ["Pencil the guidelines", "Band 1: 4 triangles up and 4 down"]
  expect guide[1] == ["Wax what stays white", "All the dividing lines", "Band 1: the ground"]
  expect guide[3] == ["Wax what stays yellow", "Band 1: the dots in the up triangles"]
}

fn panels_of(first: Fill, second: Fill) -> Design {
  edge = plain_ribbon(10, :black)
  design_of([edge, divided(14, :panels, first, second, repeats: 4), edge])
}

test "the dots are told apart from a clover's, unless those are in the same step" {
  dots = fill(:dot, :black, :yellow, :yellow)
  design = panels_of(dots, fill(:clover, :black, :orange, :scarlet))
  expect guide_to(design)[3] == ["Wax what stays yellow", "Band 2: the dots in the first panels"]
  expect guide_to(design)[7] == ["Wax what stays scarlet", "Band 2: the clovers' dots"]
  expect guide_to(Design { ..design, dabs: [:yellow] })[2..4] == [
    ["Dab on yellow", "Band 2: the dots in the first panels"],
    ["Wax what stays yellow", "Band 2: the dots in the first panels"],
  ]
  expect guide_to(panels_of(dots, fill(:clover, :black, :orange, :yellow)))[3]
    == ["Wax what stays yellow", "Band 2: the dots; the clovers' dots"]
}

test "petals, leaves and rings are told apart from a flower's, a twig's and a sun's" {
  (first, second, name) = each(
    (Motif.petal, Motif.flower, "the petals"),
    (Motif.leaf, Motif.twig, "the leaves"),
    (Motif.ring, Motif.sun, "the rings"),
  )
  design =
    panels_of(fill(first, :black, :yellow, :orange), fill(second, :black, :scarlet, :scarlet))
  expect guide_to(design)[3] == ["Wax what stays yellow", "Band 2: {name} in the first panels"]
}

fn words_of(name: Str) -> List<Text> { name.replace(",", "").words().list().map(it => Text(it)) }

// Whether someone who's told `name` could take this part for it. That's so if the part's own name
// has all of those words. And a sun's center is the center of a ring.
fn could_mean(name: Str, motif: Motif, part: Part) -> Bool {
  words_of(name).all(word => words_of(part_name(motif, part)).has(word))
    or (name == "the rings' centers" and motif == :sun and part == :main)
}

test "for any two motifs, a name says which fields just if it fits a part that's not in the step" {
  set_time_limit(2m)
  for first in Motif.all {
    for second in Motif.all {
      band = divided(48, :panels, fill_of(first), fill_of(second), repeats: 2)
      ring = lay_out(Design { bands: [band], egg: :goose, tool: :extra_fine })[0]
      parts = [(Slot.first, first), (Slot.second, second)].flat_map(((slot, motif)) => {
        [Part.main, :accent].filter(part => has_part(motif, part)).map(part => (slot, motif, part))
      })

      for bits in 1..1 << parts.size {
        in_step = parts.filter(it => (bits >> (parts.find(it) else panic("it's there"))) & 1 == 1)
        names = in_step.map(((slot, motif, part)) => {
          name = part_name(motif, part)
          left_out = parts.filter(it => it.0 != slot and not in_step.has(it))
          is_unclear = left_out.any(it => could_mean(name, it.1, it.2))
          if is_unclear { "{name} in the {slot.name} panels" } else { "{name}" }
        })

        places = in_step.map(it => Place.part(0, it.0, it.2))
        expect Set.of(things_in(ring, 0, places)) == Set.of(names)
      }
    }
  }
}

// These share words, and so do their simpler forms. With so few colors, parts often share a step.
type Namesake = Motif
  where it is :dot | :ring | :sun | :clover | :flower | :twig | :sprig | :tulip | :horns | :leaf
    | :petal

type Bright = Dye where it is :yellow | :orange | :scarlet

test "in any cut, with any tool and dabs, no words fit a part of the other fill that must wait" (
  first: (Namesake, Bright, Bright),
  second: (Namesake, Bright, Bright),
  cut: Cut,
  height: Height,
  tool: Tool,
  dabs: List<Bright>,
) {
  (one, other) =
    (fill(first.0, :black, first.1, first.2), fill(second.0, :black, second.1, second.2))
  design = panels_of(one, other)
  band = Band { ..design.bands[1], cut, height }
  pattern = Pattern(Design { ..design.with_band(band), tool, dabs: dabs.map(dye => dye) }, 300)
  for step, kind in pattern.steps {
    (:wax(regions) | :dab(_, regions)) = kind else continue
    item = instruction_for(pattern, step).items.first_where(it => it.starts_with("Band 2: "))
    names = (item else continue)["Band 2: ".size..].split_text("; ").map(name => Text(name))
    places = regions.map(region => pattern.regions[region].place)
    for slot in Slot.all {
      // Naming its fields can't tell a fill's own forms apart, so only the other's names count.
      forms = pattern.rings[1].fields.filter(it => it.field.slot == slot).map(it => it.fit.drawn)
      own = forms.flat_map(form => Part.all.map(part => Text(part_name(form, part))))
      for part in Part.all.filter(it => not places.has(:part(1, slot, it))) {
        expect names.all(name => own.has(name) or not forms.any(it => could_mean(name, it, part)))
      }
    }
  }
}

const starters_guides: [u8] = embed "golden/starters_guides.txt"

fn all_starters_guides() -> Text {
  Starter.all
    .flat_map(
      starter => ["# {starter.title}"] + guide_to(starter.design()).map(it => it.join(" | "))
    )
    .join("\n")
}

expect "{all_starters_guides()}\n" == starters_guides.utf8_lossy()

test "the guide gives each band's count, and tells the diamonds' two fills apart" {
  (yellow, blue) = (fill(:star, :white, :yellow, :scarlet), fill(:star, :white, :blue, :scarlet))
  design = Design {
    ..design_of([
      ribbon(10, fill(:plain, :white, :pink, :pink), repeats: 7),
      divided(30, :diamonds, yellow, blue, repeats: 5),
      Band { ..divided(10, :triangles, yellow, blue, repeats: 3), is_flipped: true },
      ribbon(10, fill(:plain, :white, :pink, :pink), repeats: 7),
    ]),
    egg: :goose,
    tool: :extra_fine,
    line: :black,
  }

  expect guide_to(design) == [
    [
      "Pencil the guidelines",
      "Circle the egg at 19.9, 79.7 and 99.7 mm",
      "Band 2: 5 diamonds",
      "Band 3: 3 triangles up and 3 down",
    ],
    ["Wax what stays white", "Bands 1, 2, 3 and 4: the ground"],
    ["Dip in yellow"],
    [
      "Wax what stays yellow",
      "Band 2: the stars' main points in the whole diamonds",
      "Band 3: the stars' main points in the down triangles",
    ],
    ["Dip in scarlet"],
    ["Wax what stays scarlet", "Bands 2 and 3: the stars' accent points"],
    ["Wash back to white"],
    ["Dip in blue"],
    [
      "Wax what stays blue",
      "Band 2: the stars' main points in the half diamonds",
      "Band 3: the stars' main points in the up triangles",
    ],
    ["Dip in black"],
    ["Wax what stays black", "All the dividing lines", "The outlines of the motifs"],
    ["Melt off the wax"],
  ]
}

// How many separate stretches of this color someone would meet, going round a third of the way
// down.
fn count_round(pattern: Pattern, color: Dye) -> Int {
  is_color = List.filled_by(full_turn / 8, step => {
    code = pattern.surface.code_at(u16(pattern.surface.rows.size / 3), u16(step * 8))
    pattern.regions.any(region => region.code == code and region.color == color)
  })

  var count = 0
  for step, is_here in is_color {
    if is_here and not is_color[(step + 1) % is_color.size] { count += 1 }
  }

  count
}

test "she pencils as many fields as the finished egg has" (repeats: Repeats?) {
  (first, second) = (fill(:bar, :yellow, :yellow, :yellow), fill(:bar, :blue, :blue, :blue))
  for cut in Cut.all {
    band = if cut == :ribbon {
      ribbon(20, fill(:bar, :blue, :yellow, :yellow), repeats: repeats)
    } else {
      divided(20, cut, first, second, repeats: repeats)
    }

    pattern = Pattern(Design { bands: [band], egg: :goose, tool: :extra_fine }, 900)
    (yellow, blue) = (count_round(pattern, :yellow), count_round(pattern, :blue))
    counted = match cut {
      :ribbon => "{yellow} equal parts"
      :panels => "{yellow + blue} panels"
      :triangles => "{yellow} triangles up and {blue} down"
      :diamonds => "{yellow} diamonds"
    }

    expect instruction_for(pattern, 0).items == ["Band 1: {counted}"]
  }
}

// A heavy tool has 12.3 mm for each emblem in the panels, and under 2 in the thin band.
test "the guide names the form that's drawn, and passes over a motif that's left out" {
  cap = plain_ribbon(16, :black)
  panels = divided(
    8,
    :panels,
    fill(:rose, :black, :scarlet, :yellow),
    fill(:star, :black, :blue, :yellow),
    repeats: 3,
  )

  guide = guide_to(Design {
    ..design_of([cap, panels, ribbon(2, fill(:sun, :black, :pink, :pink)), cap]),
    tool: :heavy,
  })

  expect guide[0][2..] == ["Band 2: 6 panels"]
  expect guide[3] == ["Wax what stays yellow", "Band 2: the stars' accent points"]
  expect guide[5]
    == ["Wax what stays scarlet", "Band 2: the stars' main points in the first panels"]
  expect guide[8] == ["Wax what stays blue", "Band 2: the stars' main points in the second panels"]
}

test "a wash says what would turn muddy, and a bath of orange what it strips" {
  bands = [Dye.sky, :orange, :green].map(dye => plain_ribbon(5, dye))
  (wash, dip) = (
    "Wash the bare shell in cool, soapy water.",
    "Leave it until the color is even, and pat it dry.",
  )
  pattern = Pattern(Design { ..design_of(bands), dye_order: [:sky, :orange, :green] }, 200)
  expect [2, 4, 6, 7].map(step => instruction_for(pattern, step).advice) == [
    dip,
    "This bath strips the sky blue. {dip}",
    "Green over orange would turn muddy. {wash}",
    dip,
  ]
}

fn advice_with_rinses(dye_order: List<Dye>, wants_rinses: Bool = true) -> Text {
  bands = dye_order.map(dye => plain_ribbon(if dye == :scarlet { 2 } else { 20 }, dye))
  design = Design { ..design_of(bands), dye_order, dabs: [:scarlet], wants_rinses }
  instruction_for(Pattern(design, 200), 4).advice
}

test "a rinse says what it strips, and a wash that it can't replace says why" {
  (wash, no_rinse) = ("Wash the bare shell in cool, soapy water.", "A rinse won't do, since")
  expect advice_with_rinses([:sky, :wine])
    == "This rinse strips the sky blue. Put the egg in the orange jar for a moment, and pat it dry."
  expect advice_with_rinses([:green, :pink])
    == "Pink over green would turn muddy. {no_rinse} pink can't go on an orange shell. {wash}"
  expect advice_with_rinses([:green, :scarlet, :blue])
    == "Scarlet over green would turn muddy. {no_rinse} blue can't go on an orange shell. {wash}"
  expect advice_with_rinses([:blue, :pink]) == "Pink over blue would turn muddy. {wash}"
  expect advice_with_rinses([:green, :pink], wants_rinses: false)
    == "Pink over green would turn muddy. {wash}"
}

test "only the last waxing is said to cover all that's still bare" {
  pattern = Pattern(design_of([band_of(10, :ring)]), 200)
  told = List
    .filled_by(pattern.steps.size, step => instruction_for(pattern, step))
    .filter(words => words.advice.contains("all of the shell"))
  expect told.map(words => words.title) == ["Wax what stays black"]
}

// Each point was read off its figure, with y going down. The words are what she's told to wax
// there.
const landmarks: List<(Motif, F64, F64, Text)> = [
  (:dot, 0.0, 0.0, "the dots"),
  (:cross, 0.0, -0.5, "the crosses"),
  (:ring, 0.0, -0.6, "the rings"),
  (:ring, 0.0, 0.0, "the rings' centers"),
  (:spark, 0.0, -0.6, "the sparks"),
  (:star, 0.2, -0.5, "the stars' main points"),
  (:star, 0.5, -0.2, "the stars' accent points"),
  (:rose, 0.29, -0.7, "the roses' outer points"),
  (:rose, 0.1, -0.25, "the roses' hearts and rays"),
  (:rose, 0.0, -0.66, "the roses' hearts and rays"),
  (:windmill, 0.1, -0.7, "the upright sails"),
  (:windmill, 0.7, 0.1, "the level sails"),
  (:sun, 0.0, -0.7, "the suns' rays and centers"),
  (:sun, 0.0, 0.0, "the suns' rays and centers"),
  (:sun, 0.0, -0.36, "the suns' rings"),
  (:clover, 0.35, -0.35, "the clover leaves"),
  (:clover, 0.0, -0.72, "the clovers' dots"),
  (:flower, 0.0, -0.6, "the flowers' petals"),
  (:flower, 0.0, 0.0, "the flowers' centers and dots"),
  (:flower, 0.35, -0.85, "the flowers' centers and dots"),
  (:twig, 0.0, -0.5, "the twigs' leaves"),
  (:twig, 0.44, 0.22, "the twigs' leaves"),
  (:twig, 0.0, 0.9, "the twigs' stems"),
  (:sprig, 0.43, 0.08, "the sprigs' leaves"),
  (:sprig, 0.0, 0.9, "the sprigs' stems and buds"),
  (:sprig, 0.0, -0.7, "the sprigs' stems and buds"),
  (:wheat, 0.23, 0.09, "the grains"),
  (:wheat, 0.0, -0.6, "the grains"),
  (:wheat, 0.0, 0.9, "the wheat's stalks and whiskers"),
  (:wheat, 0.56, -0.23, "the wheat's stalks and whiskers"),
  (:tulip, 0.4, -0.2, "the tulips' outer petals"),
  (:tulip, 0.0, -0.7, "the tulips' hearts, stems and leaves"),
  (:tulip, 0.0, 0.5, "the tulips' hearts, stems and leaves"),
  (:tulip, 0.42, 0.61, "the tulips' hearts, stems and leaves"),
  (:fir, 0.0, 0.9, "the firs"),
  (:horns, 0.0, 0.5, "the horns"),
  (:horns, 0.0, -0.8, "the horns' dots"),
  (:horns, 0.36, 0.56, "the horns' dots"),
  (:stripe, 0.5, 0.0, "the stripe"),
  (:ripple, 0.0, -0.5, "the ripple"),
  (:wave, 0.0, -0.44, "the wave"),
  (:wave, 0.0, 0.5, "the wave's drops"),
  (:bar, 0.0, 0.5, "the bars"),
  (:zigzag, 0.5, 0.0, "the zigzag"),
  (:teeth, 0.0, 0.5, "the teeth"),
  (:rope, 0.0, 0.0, "the rope's main strands"),
  (:rope, 0.9, 0.0, "the rope's accent strands"),
  (:leaf, 0.0, 0.0, "the leaves"),
  (:petal, 0.7, 0.0, "the petals"),
  (:petal, 0.0, 0.0, "the petals' hearts"),
  (:lattice, 0.5, 0.5, "the lattice"),
  (:net, 0.5, 0.5, "the net"),
  (:sieve, 0.5, 0.5, "the sieve"),
  (:checker, 0.0, 0.0, "the checks"),
]

test "each part of a motif is called what it looks like" {
  for (motif, x, y, words) in landmarks {
    expect part_name(motif, part_at(motif, at(x, y))) == words
  }

  for motif in Motif.all {
    for part in [Part.main, :accent].filter(it => has_part(motif, it)) {
      expect landmarks.any(it => it.0 == motif and it.3 == part_name(motif, part))
    }
  }
}

test "a part has a name just if its motif has that part" {
  for motif in Motif.all {
    for part in Part.all {
      expect has_part(motif, part) == not part_name(motif, part).is_empty()
    }
  }
}

test "every band with something to wax or to dab is named in that step" (
  bands: List<Band>,
  egg: Egg,
  tool: Tool,
  dabs: List<Dye>,
) {
  pattern = Pattern(Design { ..design_from(bands, egg, tool), dabs }, 60)
  for step, kind in pattern.steps {
    (:wax(regions) | :dab(_, regions)) = kind else continue
    items = instruction_for(pattern, step).items
    named = items.flat_map(
      item => item.cut(':').0.replace(",", "").words().list().filter_map(word => word.to_int())
    )
    for number in 1..=pattern.rings.size {
      is_waxed = regions.any(
        region => pattern.regions[region].place is :part(ring, _, _) and ring == number - 1
      )
      expect named.has(number) == is_waxed
    }
  }
}
