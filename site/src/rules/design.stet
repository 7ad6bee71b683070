// Everything that the decorator chooses. This is what's saved, shared and undone.
import json { Json }
import ./dye { Dye }
import ./egg { Egg }
import ./motif { Motif }
import ./repeats { Repeats }
import ./tool { Tool }

pub const most_bands = 13
pub const least_height = 2
pub const most_height = 48

// The three things in a field that can each have a color. Outlines have the whole egg's line color.
pub table Part | title: Str {
  ground       | "Ground"
  main         | "Motif"
  accent       | "Accent"
}

pub data Fill { motif: Motif, ground: Dye, main: Dye, accent: Dye }

pub fn Fill.color(self, part: Part) -> Dye {
  match part {
    :ground => @ground
    :main => @main
    :accent => @accent
  }
}

pub fn Fill.paint(edit self, part: Part, dye: Dye) {
  match part {
    :ground => @ground = dye
    :main => @main = dye
    :accent => @accent = dye
  }
}

// How a band is divided. Every cut but the ribbon has two fills, which take turns.
pub table Cut | title: Str {
  ribbon      | "Ribbon"
  panels      | "Panels"
  triangles   | "Triangles"
  diamonds    | "Diamonds"
}

pub type Slot = first | second

// The bands share the shell in proportion to these, so they always cover it.
pub type Height = Int where least_height <= it <= most_height
pub type BandId = Int where 0 <= it < most_bands

pub data Band {
  key id: BandId = 0,
  height: Height,
  cut: Cut = :ribbon,
  repeats: Repeats? = none,  // If this is none, the page fits a count to the band.
  first: Fill,
  second: Fill,
  is_flipped: Bool = false,
}

pub fn Band.fill(self, slot: Slot) -> edit Fill {
  if slot == :first { @first } else { @second }
}

// On a mirrored egg, `bands` stops at the middle band, and those above it are reflected below.
pub data Design {
  egg: Egg = :hen,
  tool: Tool = :fine,
  line: Dye = :white,
  bands: List<Band>,
  is_mirrored: Bool = true,
  dye_order: List<Dye> = [],
  dabs: List<Dye> = [],  // She has chosen to dab these, though the egg may not allow it just now.
  wants_rinses: Bool = false,
} where can_stack(bands, is_mirrored)

pub Design is Json

fn can_stack(bands: [Band], is_mirrored: Bool) -> Bool {
  1 <= count_on_egg(bands.size, is_mirrored) <= most_bands
    and bands.all(band => bands.count(other => other.id == band.id) == 1)
}

fn count_on_egg(listed: Size, is_mirrored: Bool) -> Int {
  if is_mirrored { 2 * listed - 1 } else { listed }
}

// Gives each of a new design's bands an id.
pub fn numbered(take bands: List<Band>) -> List<Band> {
  for at in 0..bands.size { bands[at].id = at }
  bands
}

pub spec fn Design.band_count(self) -> Int {
  if @is_mirrored { 2 * @bands.size - 1 } else { @bands.size }
}

// The band that's this many down from the tip. Past the end of the list, they come back upside
// down.
pub spec fn Design.band_at(self, index: Int) -> Band {
  if index < @bands.size { return @bands[index] }
  above = @bands[2 * @bands.size - 2 - index]
  Band { ..above, is_flipped: not above.is_flipped }
}

// From the tip to the base. A band and its reflection have the same id.
pub fn Design.bands_on_egg(self) -> List<Band> {
  claim result.size == @band_count()
  claim every index, band in result { band == @band_at(index) }

  if not @is_mirrored { return @bands }
  above = @bands[..@bands.size - 1]
  @bands + above.reversed().map(band => Band { ..band, is_flipped: not band.is_flipped })
}

pub fn Design.can_add_band(self) -> Bool {
  count_on_egg(@bands.size + 1, @is_mirrored) <= most_bands
}

// Puts a band above the one at `at`, and returns its id, or none if the egg has no room for it.
pub fn Design.add_band(edit self, at: Size, band: Band) -> BandId? {
  if not @can_add_band() { return none }
  id = unused_id(@bands)
  @bands.insert(at, Band { ..band, id })
  id
}

fn unused_id(bands: [Band]) -> BandId {
  for id in 0..most_bands {
    if bands.all(band => band.id != id) { return id }
  }

  panic("an egg with room for a band has an id to spare")
}

pub fn Design.with_band(self, band: Band) -> Design {
  Design { ..self, bands: @bands.map(other => if other.id == band.id { band } else { other }) }
}

// The last band stays, since an egg has to have one.
pub fn Design.remove_band(edit self, id: BandId) {
  if @bands.size > 1 { @bands.retain(band => band.id != id) }
}

// Mirroring replaces the lower half. Stopping leaves the egg as it looks, with every band its own.
pub fn Design.with_mirroring(self, is_mirrored: Bool) -> Design {
  claim result.bands[0] == @bands[0]

  if is_mirrored == @is_mirrored { return self }
  if is_mirrored {
    return Design { ..self, bands: @bands[..@bands.size / 2 + 1], is_mirrored }
  }

  var apart = Design { ..self, is_mirrored }
  for band in @bands_on_egg()[@bands.size..] { _ = apart.add_band(apart.bands.size, band) }

  apart
}

// White counts as a dip, whatever a link says.
pub fn Design.wants_dab(self, dye: Dye) -> Bool { dye != :white and @dabs.has(dye) }

// The list runs from light to dark, so that the same choices always make the same design.
pub fn Design.with_dabbing(self, dyes: [Dye], is_dab: Bool) -> Design {
  dabs = Dye.all.filter(dye => if dyes.has(dye) { is_dab } else { @wants_dab(dye) })
  Design { ..self, dabs }
}

// Swaps two colors wherever they appear, so that what stood out before still does. They trade her
// choices of dip or dab too.
pub fn Design.swap_dyes(edit self, a: Dye, b: Dye) {
  @dabs = Dye.all.filter(dye => dye != :white and @wants_dab(dye.swapped(a, b)))
  @line = @line.swapped(a, b)
  for edit band in @bands {
    for slot in Slot.all {
      edit fill = band.fill(slot)
      for part in Part.all { fill.paint(part, fill.color(part).swapped(a, b)) }
    }
  }
}
