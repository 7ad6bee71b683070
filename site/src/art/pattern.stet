// A design, worked out in full: its layout, the map of its shell, its regions and its steps.
import math
import ../rules/design { BandId, Design, Part, Slot }
import ../rules/dye { Dye }
import ../rules/layout { Ring, lay_out }
import ../rules/plan { plan }
import ../rules/shell { Step }
import ./painter { paint }
import ./scan { row_from }
import ./surface { Rows, Surface, code_count, code_of, divider_code, outline_code }

pub type Place = dividers | outlines | part(ring: Int, slot: Slot, part: Part)

// `share` is how much of the shell it covers, from 0 to 1.
pub data Region { place: Place, code: u8, color: Dye, share: F64 }

// The steps know a region by its place in `regions`.
pub type Pattern {
  pub readonly design: Design,
  pub readonly rings: List<Ring>,
  pub readonly surface: Surface,
  pub readonly regions: List<Region>,
  pub readonly steps: List<Step>,
}

// `row_count` is how finely the shell is mapped.
pub fn Pattern.new(design: Design, row_count: Int) -> Pattern {
  rings = lay_out(design)
  surface = paint(design, rings, row_count)
  regions = regions_of(design, rings, shares_of(surface, design))
  steps = plan(regions.map(region => region.color), design.dye_order)
  Pattern { design, rings, surface, regions, steps }
}

// These are read from the map, so a color that was simplified away or covered up gets no bath.
fn regions_of(design: Design, rings: [Ring], shares: [F64]) -> List<Region> {
  var all: List<(Place, u8, Dye)> = [
    (:dividers, divider_code, design.line),
    (:outlines, outline_code, design.line),
  ]
  for index, ring in rings {
    for slot in Slot.all {
      for part in Part.all {
        all.push(
          (:part(index, slot, part), code_of(index, slot, part), ring.band.fill(slot).color(part))
        )
      }
    }
  }

  all
    .map(((place, code, color)) => Region { place, code, color, share: shares[code] })
    .filter(region => region.share > 0.0)
}

// The share of the shell that has each code.
fn shares_of(map: Surface, design: Design) -> List<F64> {
  row_height = design.egg.tip_to_base() / F64(map.rows.size)
  var areas = List.filled(code_count, 0.0), whole = 0.0
  for row in 0..map.rows.size {
    girth = design.egg.girth_at((F64(row) + 0.5) * row_height)
    cells = map.cells_of(row)
    cell_area = girth / F64(cells.size)
    for code in cells { areas[code] += cell_area }
    whole += girth
  }

  areas.map(area => area / whole)
}

pub fn Pattern.baths(self) -> List<Dye> {
  @steps.filter_map(step => if step is :dip(dye) { some(dye) } else { none })
}

pub fn Pattern.is_washed_before(self, dye: Dye) -> Bool {
  @steps.find(:dip(dye)) is some(at) and @steps[at - 1] == :wash
}

// How much of the finished shell has this color, from 0 to 1.
pub fn Pattern.share_of(self, color: Dye) -> F64 {
  math.sum_of(@regions.filter(region => region.color == color), region => region.share)
}

pub fn Pattern.last_step(self) -> Int { @steps.size - 1 }

pub fn Pattern.rows_of(self, ring: Ring) -> Rows {
  scale = F64(@surface.rows.size) / @design.egg.tip_to_base()
  Rows { from: row_from(ring.top * scale), to: row_from(ring.bottom * scale) }
}

// The band and the fill at a point of the map. A line counts as part of the band's first fill.
pub fn Pattern.fill_at(self, row: u16, angle: u16) -> (BandId, Slot) {
  ring = @rings.first_where(it => row < @rows_of(it).to) else panic("the rings cover the map")
  code = @surface.code_at(row, angle)
  is_second = @regions.any(region => region.code == code and region.place is :part(_, :second, _))
  (ring.band.id, if is_second { :second } else { :first })
}
