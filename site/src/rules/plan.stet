// Works out the order of waxing and dyeing. An egg is given as the color of each of its regions,
// and a region is known by its place in that list.
import ./covering { dyeing_of }
import ./dye { Dye }
import ./order { has_fewest_washes, is_order_of, keeps_order, order_for, washes_for }
import ./rinse { can_rinse, suits_orange }
import ./shell { Spot, Step, bare_after, spot_after }

// Whether this is the step that gives a region its color. White is there from the start.
pub spec fn is_source(step: Step, region: Int, color: Dye) -> Bool {
  match step {
    :pencil => color == :white
    :dip(dye) => dye == color
    :dab(dye, regions) => dye == color and regions.has(region)
    else => false
  }
}

pub spec fn waxings(steps: [Step], region: Int) -> Int { steps.count(step => step.waxes(region)) }

// The dyes that are dipped or dabbed, from first to last.
pub spec fn dyes_in(steps: [Step]) -> [Dye] {
  steps.flat_map(step => if step.dyeing() is some(it) { [it.dye] } else { [] })
}

pub spec fn is_needed_cleaning(steps: [Step], at: Int) -> Bool {
  0 <= at < steps.size - 1
    and steps[at + 1].dyeing() is some(next)
    and not next.can_go_on(bare_after(steps[..at]))
}

// The step at `at` takes off green or sky blue, and what's left of `order` by then suits orange.
pub spec fn could_be_rinse(steps: [Step], at: Int, order: [Dye], dabs: [Dye]) -> Bool {
  done = dyes_in(steps[..at]).size
  bare_after(steps[..at]) is :green | :sky
    and done <= order.size
    and suits_orange(order[done..], dabs)
}

spec fn goes_on_cleanly(steps: [Step], at: Int) -> Bool {
  dyeing = steps[at].dyeing() else return true
  dyeing.can_go_on(bare_after(steps[..at]))
}

spec fn dabs_only_its_own(step: Step, colors: [Dye]) -> Bool {
  :dab(dye, regions) = step else return true
  every region in regions { 0 <= region < colors.size and colors[region] == dye }
}

// With `wants_rinses`, a rinse takes the place of each wash that it can.
pub fn plan(
  colors: [Dye],
  preferred: [Dye],
  dabs: [Dye],
  wants_rinses: Bool = false,
) -> List<Step> {
  // Each region is waxed exactly once.
  claim every region in 0..colors.size { waxings(result, region) == 1 }

  // That comes right after the bath or dab that gives it its color.
  claim every region in 0..colors.size {
    every at in 0..result.size {
      if result[at].waxes(region) { at > 0 and is_source(result[at - 1], region, colors[region]) }
    }
  }

  // Whoever follows the steps ends up with the egg that she designed, with no wax left on it. No
  // dye has gone on a color that it can't cover, or it would have left mud.
  claim every region in 0..colors.size {
    spot_after(result, region) == Spot { color: colors[region] }
  }

  claim result.last() == :melt

  // She never has to mix a dye that the egg doesn't show, and she dabs just the ones in `dabs`.
  claim every step in result {
    if step.dyeing() is some(it) { colors.has(it.dye) and it.is_dab == dabs.has(it.dye) }
  }

  // A dab goes on no region of another color.
  claim every step in result { dabs_only_its_own(step, colors) }

  // Each dye can cover the shell that's bare at its turn.
  claim every at in 0..result.size { goes_on_cleanly(result, at) }

  // She washes or rinses the egg only before a dye that can't cover the bare shell.
  claim every at in 0..result.size {
    if result[at].is_cleaning() { is_needed_cleaning(result, at) }
  }

  // It's a rinse just if she wants those, and this could be one.
  claim every at in 0..result.size {
    if result[at].is_cleaning() {
      (result[at] == :rinse) == (wants_rinses and could_be_rinse(result, at, dyes_in(result), dabs))
    }
  }

  // Each dye is used once. They come in her order, and rinsing has no say in that.
  claim dyes_in(result) == order_for(colors, preferred, dabs)
  claim is_order_of(dyes_in(result), colors)
  claim keeps_order(dyes_in(result), preferred)

  // No order that keeps hers needs fewer washes, counted as these ones and their rinses are.
  claim result.count(step => step.is_cleaning()) == washes_for(dyes_in(result), dabs, :white)
  claim has_fewest_washes(result.count(step => step.is_cleaning()), colors, preferred, dabs)

  var steps = List<Step>()
  add(edit steps, :pencil)
  if colors.has(:white) { add(edit steps, :wax(regions_of(:white, colors))) }

  order = order_for(colors, preferred, dabs)
  var bare = Dye.white
  for done, dye in order {
    invariant dyes_in(steps) == order[..done]
    invariant bare == bare_after(steps)
    invariant every at in 0..steps.size { goes_on_cleanly(steps, at) }
    invariant every step in steps { dabs_only_its_own(step, colors) }
    invariant steps.count(step => step.is_cleaning()) + washes_for(order[done..], dabs, bare)
      == washes_for(order, dabs, :white)
    invariant every at in 0..steps.size {
      if steps[at].is_cleaning() { is_needed_cleaning(steps, at) }
    }

    invariant every at in 0..steps.size {
      if steps[at].is_cleaning() {
        (steps[at] == :rinse) == (wants_rinses and could_be_rinse(steps, at, order, dabs))
      }
    }

    // The regions whose dyes are behind us are under wax, and the others all have one color.
    invariant every region, color in colors {
      if color == :white or order[..done].has(color) {
        waxings(steps, region) == 1 and spot_after(steps, region) == Spot { color, is_waxed: true }
      } else {
        waxings(steps, region) == 0 and spot_after(steps, region) == Spot { color: bare }
      }
    }

    (dyeing, regions) = (dyeing_of(dye, dabs), regions_of(dye, colors))
    if not dyeing.can_go_on(bare) {
      is_rinsed = wants_rinses and can_rinse(bare, order[done..], dabs)
      add(edit steps, if is_rinsed { :rinse } else { :wash })
      bare = if is_rinsed { :orange } else { :white }
    }

    add(edit steps, if dyeing.is_dab { :dab(dye, regions) } else { :dip(dye) })
    add(edit steps, :wax(regions))
    bare = dyeing.leaves(bare)
  }

  add(edit steps, :melt)
  steps
}

// Turning rinses on moves no dye, turns no dip into a dab or back, and costs her no extra wash.
pub proof fn rinsing_changes_no_dye(colors: [Dye], preferred: [Dye], dabs: [Dye]) {
  claim if plan(colors, preferred, dabs, wants_rinses: false) returns off
      and plan(colors, preferred, dabs, wants_rinses: true) returns on {
    dyes_in(on) == dyes_in(off)
      and not off.has(:rinse)
      and on.count(step => step.is_cleaning()) == off.count(step => step.is_cleaning())
      and every a in on {
        every b in off {
          if a.dyeing() is some(hers) and b.dyeing() is some(plain) and hers.dye == plain.dye {
            hers == plain
          }
        }
      }
  }
}

// The two ways to take a color off the bare shell.
pub table Cleaning | title: Str {
  wash             | "Wash"
  rinse            | "Rinse"
}

pub fn cleaning_before(steps: [Step], dye: Dye) -> Cleaning? {
  at = try steps.find_where(step => step.dyeing()?.dye == dye)
  match steps[at - 1] {
    :wash => Cleaning.wash
    :rinse => Cleaning.rinse
    else => none
  }
}

// How many washes and rinses some steps have. In comparing orders, only the total counts.
pub data Cleanings { washes: Int, rinses: Int }

pub fn cleanings_in(steps: [Step]) -> Cleanings {
  Cleanings {
    washes: steps.count(step => step == :wash),
    rinses: steps.count(step => step == :rinse),
  }
}

pub fn Cleanings.total(self) -> Int { @washes + @rinses }

pub fn Cleanings.are_fewer_than(self, other: Cleanings) -> Bool { @total() < other.total() }

// The claims spare the prover from unfolding `spot_after` in the middle of `plan`.
fn add(edit steps: List<Step>, take step: Step) {
  claim steps == old steps + [step]
  claim dyes_in(steps)
    == if step.dyeing() is some(it) { dyes_in(old steps) + [it.dye] } else { dyes_in(old steps) }
  claim bare_after(steps) == match step {
    :dip(dye) => dye
    :wash => :white
    :rinse => :orange
    else => bare_after(old steps)
  }

  claim every region: Int {
    waxings(steps, region) == waxings(old steps, region) + if step.waxes(region) { 1 } else { 0 }
  }

  claim every region: Int {
    spot_after(steps, region) == spot_after(old steps, region).after(step, region)
  }

  steps.push(step)
}

fn regions_of(color: Dye, colors: [Dye]) -> List<Int> {
  claim every region: Int {
    result.has(region) == (0 <= region < colors.size and colors[region] == color)
  }

  var regions = List<Int>()
  for region, its_color in colors {
    if its_color == color { regions.push(region) }
  }

  regions
}
