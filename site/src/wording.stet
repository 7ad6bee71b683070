// Names and figures that several parts of the page use. The sentences are made from them in
// instructions.stet for the guide, warnings.stet for the tool, and dye_notes.stet for the dyes.
import ./rules/dabs { whole_percent }
import ./rules/design { Band, BandId, Slot }
import ./rules/layout { Ring }
import ./rules/motif { Motif }

// As in "1, 2 and 3".
pub fn listed(items: [Text]) -> Text {
  last = items.last() else return ""
  if items.size == 1 { last } else { "{items[..items.size - 1].join(", ")} and {last}" }
}

// Bands are numbered from 1 at the tip. A mirrored one is on the egg twice, and has two numbers.
pub fn numbers_of(id: BandId, rings: [Ring]) -> List<Int> {
  var numbers = List<Int>()
  for index, ring in rings {
    if ring.band.id == id { numbers.push(index + 1) }
  }

  numbers
}

pub fn bands_named(numbers: [Int]) -> Text {
  "{if numbers.size == 1 { "Band" } else { "Bands" }} {listed(numbers.map(number => "{number}"))}"
}

// What's really drawn round a band, as in "4 × Star, 8 × Clover".
pub fn contents(ring: Ring) -> Text {
  var counts = Map<Motif, Int>()
  for placed in ring.fields {
    if placed.fit.drawn != :plain { counts.get_or_insert(placed.fit.drawn, 0) += ring.repeats }
  }

  if counts.size == 0 { return "Plain" }
  counts.map((motif, count) => "{count} × {motif.title}").join(", ")
}

// What to call the fields that have one of a band's fills.
pub fn fields_named(band: Band, slot: Slot) -> Str {
  match (band.cut, slot) {
    (:ribbon, _) => "Ribbon"
    (:panels, :first) => "First panels"
    (:panels, :second) => "Second panels"
    (:triangles, _) if (slot == :first) == band.is_flipped => "Down triangles"
    (:triangles, _) => "Up triangles"
    (:diamonds, :first) => "Whole diamonds"
    (:diamonds, :second) => "Half diamonds"
  }
}

// A mirrored band's reflection is on the blunt end, where it may hold something else.
pub fn band_contents(id: BandId, rings: [Ring]) -> Text {
  each = rings.filter(ring => ring.band.id == id).map(contents)
  if each.all(it => it == each[0]) { each.first() else "" } else { each.join("; below, ") }
}

// A share of the shell. A little isn't rounded to nothing, or nearly all of it to all.
pub fn percent(share: F64) -> Text {
  if share < 0.01 { return "under 1%" }
  if 0.99 < share < 0.999999 { return "over 99%" }
  "{whole_percent(share)}%"
}
