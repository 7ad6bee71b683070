// Reads a painted map, for the regions that show on it and how much of the shell each covers.
import math
import ../rules/design { Design }
import ../rules/dye { Dye }
import ../rules/layout { Ring }
import ./numbering { Place, code_count, codes_for, place_of }
import ./surface { Surface }

// `share` is how much of the shell it covers, from 0 to 1.
pub data Region { place: Place, code: u8, color: Dye, share: F64 }

// The color that she chose for a place. This reads the design itself, and not its layout.
pub spec fn chosen_color(design: Design, place: Place) -> Dye? {
  :part(ring, slot, part) = place else return design.line
  if not (0 <= ring < design.band_count()) { return none }
  band = design.band_at(ring)
  fill = if slot == :first { band.first } else { band.second }
  match part {
    :ground => fill.ground
    :main => fill.main
    :accent => fill.accent
  }
}

// Every point of the map is in just one region, and every region has a point.
pub spec fn divide_up(regions: [Region], map: Surface) -> Bool {
  are_distinct = every later in 0..regions.size {
    every earlier in 0..later { regions[earlier].code < regions[later].code }
  }

  are_distinct and every code: u8 {
    map.shows(code) == regions.any(region => region.code == code)
  }
}

pub spec fn Region.is_as_designed(self, design: Design) -> Bool {
  @place == place_of(@code) and @color == chosen_color(design, @place)
}

// These are read from the map, so a color that was simplified away or covered up needs no dye.
pub fn regions_of(design: Design, rings: [Ring], map: Surface) -> List<Region> {
  proved require rings.size == design.band_count() and map.is_within(rings.size)
  proved require every index, ring in rings { ring.band == design.band_at(index) }
  claim divide_up(result, map)
  claim every region in result { region.is_as_designed(design) }

  areas = areas_of(map, design)
  whole = math.sum_of(areas, area => area)
  var regions = List<Region>()
  for code in 0..codes_for(rings.size) {
    invariant every cell: u8 {
      (cell < code and map.shows(cell)) == regions.any(region => region.code == cell)
    }

    if not (areas[code] > 0.0) { continue }
    place = place_of(u8(code))
    color = match place {
      :dividers | :outlines => design.line
      :part(ring, slot, part) => rings[ring].band.fill(slot).color(part)
    }

    regions.push(Region { place, code: u8(code), color, share: areas[code] / whole })
  }

  regions
}

// How much of the shell has each code. A cell counts for its width in nanometers, and for at least
// one, so that rounding can't lose a region.
fn areas_of(map: Surface, design: Design) -> List<F64> {
  claim result.size == code_count
  claim every code: u8 {
    map.shows(code) == (code < code_count and result[code] > 0.0)
  }

  row_height = design.egg.tip_to_base() / F64(map.rows.size)
  var areas = List.filled(code_count, 0.0)
  for row in 0..map.rows.size {
    invariant every area in areas { area >= 0.0 }
    invariant every code: u8 {
      (any above in 0..row { map.cells_of(above).has(code) })
        == (code < code_count and areas[code] > 0.0)
    }

    girth = design.egg.girth_at((F64(row) + 0.5) * row_height)
    cells = map.cells_of(row)
    cell_area = F64((girth / F64(cells.size) * 1e6).to_int_clamped(1, 1_000_000_000))
    spec before = areas
    for done, code in cells {
      invariant every area in areas { area >= 0.0 }
      invariant every other in 0..code_count {
        (areas[other] > 0.0) == (before[other] > 0.0 or cells[..done].has(u8(other)))
      }

      areas[code] += cell_area
    }
  }

  areas
}

// How much of the finished shell has this color, from 0 to 1.
pub fn share_in(regions: [Region], color: Dye) -> F64 {
  math.sum_of(regions.filter(region => region.color == color), region => region.share)
}
