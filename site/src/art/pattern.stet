// A design, worked out in full: its layout, the map of its shell, its regions and its steps.
import math
import ../rules/dabs { Obstacle, Patch, dabs_worth_adding, obstacle_to_dab, whole_percent }
import ../rules/design { BandId, Design, Slot }
import ../rules/dye { Dye }
import ../rules/layout { Ring, lay_out }
import ../rules/order { has_fewest_washes, has_no_repeats, keeps_order, order_after_swap }
import ../rules/plan {
  Cleanings, cleanings_in, could_be_rinse, dyes_in, is_needed_wash, is_source, plan, waxings,
}
import ../rules/shell { Spot, Step, spot_after }
import ./numbering { Place, code_count, codes_for, place_of }
import ./painter { paint }
import ./scan { row_from }
import ./surface { Rows, Surface }

// `share` is how much of the shell it covers, from 0 to 1.
pub data Region { place: Place, code: u8, color: Dye, share: F64 }

// The color that she chose for a place. This reads the design itself, and not its layout.
spec fn chosen_color(design: Design, place: Place) -> Dye? {
  :part(ring, slot, part) = place else return design.line
  if not (0 <= ring < design.band_count()) { return none }
  band = design.band_at(ring)
  fill = if slot == :first { band.first } else { band.second }
  match part {
    :ground => fill.ground
    :main => fill.main
    :accent => fill.accent
  }
}

// Every point of the map is in just one region, and every region has a point.
spec fn covers(regions: [Region], map: Surface) -> Bool {
  are_distinct = every later in 0..regions.size {
    every earlier in 0..later { regions[earlier].code < regions[later].code }
  }

  are_distinct and every code: u8 {
    map.shows(code) == regions.any(region => region.code == code)
  }
}

spec fn Region.is_as_designed(self, design: Design) -> Bool {
  @place == place_of(@code) and @color == chosen_color(design, @place)
}

// The steps know a region by its place in `regions`. `dabs` has the dyes that really are dabbed.
pub type Pattern {
  pub readonly design: Design,
  pub readonly rings: List<Ring>,
  pub readonly surface: Surface,
  pub readonly regions: List<Region>,
  pub readonly dabs: List<Dye>,
  pub readonly steps: List<Step>,
}
  claim @rings.size == @design.band_count()
  claim every index, ring in @rings { ring.follows(@design.band_at(index), @design.tool) }
  claim covers(@regions, @surface)
  claim every region in @regions { region.is_as_designed(@design) }
  // Each region is waxed once, right after its own bath or dab, and ends with its color.
  claim every index in 0..@regions.size { waxings(@steps, index) == 1 }
  claim every index, region in @regions {
    every at in 0..@steps.size {
      if @steps[at].waxes(index) { at > 0 and is_source(@steps[at - 1], index, region.color) }
    }
  }
  claim every index, region in @regions {
    spot_after(@steps, index) == Spot { color: region.color }
  }
  claim @steps.last() == :melt
  // The dyes are for colors that show, and come once each, in her order.
  claim every dye in dyes_in(@steps) { @regions.any(region => region.color == dye) }
  claim has_no_repeats(dyes_in(@steps))
  claim keeps_order(dyes_in(@steps), @design.dye_order)
  claim every at in 0..@steps.size {
    if @steps[at].is_cleaning() { is_needed_wash(@steps, at) }
  }
  claim every at in 0..@steps.size {
    if @steps[at].is_cleaning() {
      (@steps[at] == :rinse)
        == (@design.wants_rinses and could_be_rinse(@steps, at, dyes_in(@steps), @dabs))
    }
  }
  claim has_fewest_washes(
    @steps.count(step => step.is_cleaning()),
    @regions.map(region => region.color),
    @design.dye_order,
    @dabs,
  )
  // A dye is dabbed just if she has asked for that, and it's small enough and not the lines' color.
  claim every step in @steps {
    if step.dyeing() is some(it) { it.is_dab == @dabs.has(it.dye) }
  }
  claim every dye in dyes_in(@steps) {
    @dabs.has(dye)
      == (@design.dabs.has(dye)
        and dye != @design.line
        and whole_percent(share_in(@regions, dye)) <= 20)
  }

// `row_count` is how finely the shell is mapped.
pub fn Pattern.new(design: Design, row_count: Int) -> Pattern {
  claim result.design == design

  rings = lay_out(design)
  surface = paint(design, rings, row_count)
  regions = regions_of(design, rings, surface)
  colors = regions.map(region => region.color)
  dabs = Dye.all.filter(dye => {
    design.wants_dab(dye)
      and colors.has(dye)
      and obstacle_to_dab(dye, design.line, share_in(regions, dye)) is none
  })

  steps = plan(colors, design.dye_order, dabs, wants_rinses: design.wants_rinses)
  Pattern { design, rings, surface, regions, dabs, steps }
}

// Wherever she looks on the egg, she has waxed that point once, and it has the color that she
// chose.
pub proof fn every_point_is_planned(pattern: Pattern, row: u16, angle: u16) {
  claim if pattern.surface.code_at(row, angle) returns code {
    any index, region in pattern.regions {
      region.code == code
        and waxings(pattern.steps, index) == 1
        and spot_after(pattern.steps, index).color == chosen_color(pattern.design, place_of(code))
    }
  }
}

// These are read from the map, so a color that was simplified away or covered up gets no bath.
fn regions_of(design: Design, rings: [Ring], map: Surface) -> List<Region> {
  proved require rings.size == design.band_count() and map.is_within(rings.size)
  proved require every index, ring in rings { ring.band == design.band_at(index) }
  claim covers(result, map)
  claim every region in result { region.is_as_designed(design) }

  areas = areas_of(map, design)
  whole = math.sum_of(areas, area => area)
  var regions = List<Region>()
  for code in 0..codes_for(rings.size) {
    invariant every cell: u8 {
      (cell < code and map.shows(cell)) == regions.any(region => region.code == cell)
    }

    if not (areas[code] > 0.0) { continue }
    place = place_of(u8(code))
    color = match place {
      :dividers | :outlines => design.line
      :part(ring, slot, part) => rings[ring].band.fill(slot).color(part)
    }

    regions.push(Region { place, code: u8(code), color, share: areas[code] / whole })
  }

  regions
}

// How much of the shell has each code. A cell counts for its width in nanometers, and for at least
// one, so that rounding can't lose a region.
fn areas_of(map: Surface, design: Design) -> List<F64> {
  claim result.size == code_count
  claim every code: u8 {
    map.shows(code) == (code < code_count and result[code] > 0.0)
  }

  row_height = design.egg.tip_to_base() / F64(map.rows.size)
  var areas = List.filled(code_count, 0.0)
  for row in 0..map.rows.size {
    invariant every area in areas { area >= 0.0 }
    invariant every code: u8 {
      (any above in 0..row { map.cells_of(above).has(code) })
        == (code < code_count and areas[code] > 0.0)
    }

    girth = design.egg.girth_at((F64(row) + 0.5) * row_height)
    cells = map.cells_of(row)
    cell_area = F64((girth / F64(cells.size) * 1e6).to_int_clamped(1, 1_000_000_000))
    spec before = areas
    for done, code in cells {
      invariant every area in areas { area >= 0.0 }
      invariant every other in 0..code_count {
        (areas[other] > 0.0) == (before[other] > 0.0 or cells[..done].has(u8(other)))
      }

      areas[code] += cell_area
    }
  }

  areas
}

pub fn Pattern.dyes(self) -> List<Dye> {
  claim result == dyes_in(@steps)

  @steps.filter_map(step => step.dyeing()?.dye)
}

// The design that she gets by swapping the dye of one of these baths for another color.
pub fn Pattern.swapping(self, bath: Dye, other: Dye) -> Design {
  var next = copy @design
  next.swap_dyes(bath, other)
  is_new_bath = other != :white and not @dyes().has(other)
  if is_new_bath and not next.dye_order.is_empty() {
    next.dye_order = order_after_swap(@dyes(), next.dye_order, bath, other)
  }

  next
}

pub fn Pattern.obstacle_to_dab(self, dye: Dye) -> Obstacle? {
  obstacle_to_dab(dye, @design.line, @share_of(dye))
}

// The dyes that would save washes if she dabbed them too.
pub fn Pattern.offer(self) -> List<Dye> {
  spare = @dyes().filter(dye => not @dabs.has(dye) and @obstacle_to_dab(dye) is none)
  patches = spare.map(dye => Patch { dye, share: @share_of(dye) })
  dabs_worth_adding(@dyes(), @design.dye_order, @dabs, patches)
}

// What the egg would need with these dabs as well, in an order that keeps `preferred`.
pub fn Pattern.cleanings_with(self, preferred: [Dye], more_dabs: [Dye]) -> Cleanings {
  dabs = @dabs + more_dabs
  cleanings_in(plan(@dyes(), preferred, dabs, wants_rinses: @design.wants_rinses))
}

pub fn Pattern.cleanings(self) -> Cleanings { cleanings_in(@steps) }

pub fn Pattern.is_washed_before(self, dye: Dye) -> Bool { @step_before(dye) == :wash }

pub fn Pattern.is_rinsed_before(self, dye: Dye) -> Bool { @step_before(dye) == :rinse }

fn Pattern.step_before(self, dye: Dye) -> Step? {
  @steps.find_where(step => step.dyeing()?.dye == dye).map(at => @steps[at - 1])
}

// How much of the finished shell has this color, from 0 to 1.
pub fn Pattern.share_of(self, color: Dye) -> F64 { share_in(@regions, color) }

fn share_in(regions: [Region], color: Dye) -> F64 {
  math.sum_of(regions.filter(region => region.color == color), region => region.share)
}

pub fn Pattern.last_step(self) -> Int { @steps.size - 1 }

pub fn Pattern.rows_of(self, ring: Ring) -> Rows {
  scale = F64(@surface.rows.size) / @design.egg.tip_to_base()
  Rows { from: row_from(ring.top * scale), to: row_from(ring.bottom * scale) }
}

// The band and the fill at a point of the map. A line counts as part of the band's first fill.
pub fn Pattern.fill_at(self, row: u16, angle: u16) -> (BandId, Slot) {
  ring = @rings.first_where(it => row < @rows_of(it).to) else panic("the rings cover the map")
  code = @surface.code_at(row, angle)
  is_second = @regions.any(region => region.code == code and region.place is :part(_, :second, _))
  (ring.band.id, if is_second { :second } else { :first })
}
