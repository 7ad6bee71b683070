// A design, worked out in full: its layout, the map of its shell, its regions and its steps.
import ../rules/dabs { Obstacle, obstacle_to_dab, whole_percent }
import ../rules/design { Design }
import ../rules/dye { Dye }
import ../rules/layout { Ring, lay_out }
import ../rules/order { has_fewest_washes, has_no_repeats, keeps_order }
import ../rules/plan {
  Cleanings, cleanings_in, could_be_rinse, dyes_in, is_needed_cleaning, is_source, plan, waxings,
}
import ../rules/shell { Spot, Step, spot_after }
import ./numbering { place_of }
import ./painter { paint }
import ./regions { Region, chosen_color, divide_up, regions_of, share_in }
import ./scan { row_from }
import ./surface { Rows, Surface }

// The steps know a region by its place in `regions`. `dabs` has the dyes that really are dabbed.
pub type Pattern {
  pub readonly design: Design,
  pub readonly rings: List<Ring>,
  pub readonly surface: Surface,
  pub readonly regions: List<Region>,
  pub readonly dabs: List<Dye>,
  pub readonly steps: List<Step>,
}
  claim @rings.size == @design.band_count()
  claim every index, ring in @rings { ring.follows(@design.band_at(index), @design.tool) }
  claim divide_up(@regions, @surface)
  claim every region in @regions { region.is_as_designed(@design) }
  // Each region is waxed once, right after its own bath or dab, and ends with its color.
  claim every index in 0..@regions.size { waxings(@steps, index) == 1 }
  claim every index, region in @regions {
    every at in 0..@steps.size {
      if @steps[at].waxes(index) { at > 0 and is_source(@steps[at - 1], index, region.color) }
    }
  }
  claim every index, region in @regions {
    spot_after(@steps, index) == Spot { color: region.color }
  }
  claim @steps.last() == :melt
  // The dyes are for colors that show, and come once each, in her order.
  claim every dye in dyes_in(@steps) { @regions.any(region => region.color == dye) }
  claim has_no_repeats(dyes_in(@steps))
  claim keeps_order(dyes_in(@steps), @design.dye_order)
  claim every at in 0..@steps.size {
    if @steps[at].is_cleaning() { is_needed_cleaning(@steps, at) }
  }
  claim every at in 0..@steps.size {
    if @steps[at].is_cleaning() {
      (@steps[at] == :rinse)
        == (@design.wants_rinses and could_be_rinse(@steps, at, dyes_in(@steps), @dabs))
    }
  }
  claim has_fewest_washes(
    @steps.count(step => step.is_cleaning()),
    @regions.map(region => region.color),
    @design.dye_order,
    @dabs,
  )
  // A dye is dabbed just if she has asked for that, and it's small enough and not the lines' color.
  claim every step in @steps {
    if step.dyeing() is some(it) { it.is_dab == @dabs.has(it.dye) }
  }
  claim every dye in dyes_in(@steps) {
    @dabs.has(dye)
      == (@design.dabs.has(dye)
        and dye != @design.line
        and whole_percent(share_in(@regions, dye)) <= 20)
  }

// `row_count` is how finely the shell is mapped.
pub fn Pattern.new(design: Design, row_count: Int) -> Pattern {
  claim result.design == design

  rings = lay_out(design)
  surface = paint(design, rings, row_count)
  regions = regions_of(design, rings, surface)
  colors = regions.map(region => region.color)
  dabs = Dye.all.filter(dye => {
    design.wants_dab(dye)
      and colors.has(dye)
      and obstacle_to_dab(dye, design.line, share_in(regions, dye)) is none
  })

  steps = plan(colors, design.dye_order, dabs, wants_rinses: design.wants_rinses)
  Pattern { design, rings, surface, regions, dabs, steps }
}

// Wherever she looks on the egg, she has waxed that point once, and it has the color that she
// chose.
pub proof fn every_point_is_planned(pattern: Pattern, row: u16, angle: u16) {
  claim if pattern.surface.code_at(row, angle) returns code {
    any index, region in pattern.regions {
      region.code == code
        and waxings(pattern.steps, index) == 1
        and spot_after(pattern.steps, index).color == chosen_color(pattern.design, place_of(code))
    }
  }
}

pub fn Pattern.dyes(self) -> List<Dye> {
  claim result == dyes_in(@steps)

  @steps.filter_map(step => step.dyeing()?.dye)
}

pub fn Pattern.obstacle_to_dab(self, dye: Dye) -> Obstacle? {
  obstacle_to_dab(dye, @design.line, @share_of(dye))
}

pub fn Pattern.cleanings(self) -> Cleanings { cleanings_in(@steps) }

pub fn Pattern.share_of(self, color: Dye) -> F64 { share_in(@regions, color) }

pub fn Pattern.last_step(self) -> Int { @steps.size - 1 }

pub fn Pattern.rows_of(self, ring: Ring) -> Rows {
  scale = F64(@surface.rows.size) / @design.egg.tip_to_base()
  Rows { from: row_from(ring.top * scale), to: row_from(ring.bottom * scale) }
}
