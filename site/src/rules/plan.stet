// Works out the order of waxing and dyeing. An egg is given as the color of each of its regions,
// and a region is known by its place in that list.
import ./order { is_order_of, order_for, keeps_order }
import ./covering { bath_covers }
import ./dye { Dye }
import ./shell { Spot, Step, bare_after, spot_after }

// The step that leaves the open shell this color. White is there from the start.
pub spec fn source_of(color: Dye) -> Step {
  if color == :white { :pencil } else { :dip(color) }
}

pub spec fn waxings(steps: [Step], region: Int) -> Int { steps.count(step => step.waxes(region)) }

// The dyes that the egg is dipped in, from first to last.
pub spec fn dyes_in(steps: [Step]) -> [Dye] {
  steps.flat_map(step => if step is :dip(dye) { [dye] } else { [] })
}

pub spec fn is_needed_wash(steps: [Step], at: Int) -> Bool {
  0 <= at < steps.size - 1
    and steps[at + 1] is :dip(next)
    and not bath_covers(next, bare_after(steps[..at]))
}

pub fn plan(colors: [Dye], preferred: [Dye]) -> List<Step> {
  // Each region is waxed exactly once.
  claim every region in 0..colors.size { waxings(result, region) == 1 }

  // That comes right after the bath that gives it its color.
  claim every region in 0..colors.size {
    every at in 0..result.size {
      if result[at].waxes(region) { at > 0 and result[at - 1] == source_of(colors[region]) }
    }
  }

  // Whoever follows the steps ends up with the egg that she designed, with no wax left on it.
  claim every region in 0..colors.size {
    spot_after(result, region) == Spot { color: colors[region] }
  }

  claim result.last() == :melt

  // She never has to mix a dye that the egg doesn't show.
  claim every step in result {
    if step is :dip(dye) { colors.has(dye) }
  }

  // She washes the egg only before a dye that can't cover the bare shell.
  claim every at in 0..result.size {
    if result[at] == :wash { is_needed_wash(result, at) }
  }

  // Each dye has one bath. They come in her order.
  claim is_order_of(dyes_in(result), colors)
  claim keeps_order(dyes_in(result), preferred)

  var steps = List<Step>()
  add(edit steps, :pencil)
  if colors.has(:white) { add(edit steps, :wax(regions_of(:white, colors))) }

  baths = order_for(colors, preferred)
  var open_color = Dye.white
  for done, dye in baths {
    invariant dyes_in(steps) == baths[..done]
    invariant open_color == bare_after(steps)
    invariant every at in 0..steps.size {
      if steps[at] == :wash { is_needed_wash(steps, at) }
    }

    // The regions whose baths are behind us are under wax, and the others all have the last color.
    invariant every region, color in colors {
      if color == :white or baths[..done].has(color) {
        waxings(steps, region) == 1 and spot_after(steps, region) == Spot { color, is_waxed: true }
      } else {
        waxings(steps, region) == 0 and spot_after(steps, region) == Spot { color: open_color }
      }
    }

    if not bath_covers(dye, open_color) { add(edit steps, :wash) }
    add(edit steps, :dip(dye))
    add(edit steps, :wax(regions_of(dye, colors)))
    open_color = dye
  }

  add(edit steps, :melt)
  steps
}

// The claims spare the prover from unfolding `spot_after` in the middle of `plan`.
fn add(edit steps: List<Step>, take step: Step) {
  claim steps == old steps + [step]
  claim dyes_in(steps)
    == if step is :dip(dye) { dyes_in(old steps) + [dye] } else { dyes_in(old steps) }
  claim every region: Int {
    spot_after(steps, region) == spot_after(old steps, region).after(step, region)
  }

  steps.push(step)
}

fn regions_of(color: Dye, colors: [Dye]) -> List<Int> {
  claim every region: Int {
    result.has(region) == (0 <= region < colors.size and colors[region] == color)
  }

  var regions = List<Int>()
  for region, its_color in colors {
    if its_color == color { regions.push(region) }
  }

  regions
}
