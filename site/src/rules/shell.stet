// What each step of the craft does to a spot on the shell. The plan is proved against this, and the
// guide's pictures are drawn from it.
import ./covering { Dyeing }
import ./dye { Dye }
import ./rinse { orange_rinse }

// A waxing and a dab list the regions that they go on.
pub type Step =
  | pencil
  | wax(regions: List<Int>)
  | wash
  | rinse
  | dip(Dye)
  | dab(Dye, List<Int>)
  | melt

pub fn Step.waxes(self, region: Int) -> Bool { self is :wax(regions) and regions.has(region) }

// A rinse counts as the wash that it replaces.
pub fn Step.is_cleaning(self) -> Bool { self is :wash | :rinse }

// These reach all of the bare shell at once. The other steps are done by hand, a part at a time.
pub fn Step.soaks_egg(self) -> Bool { self is :dip(_) | :wash | :rinse }

// A rinse isn't one of the egg's dyes, so it has none.
pub fn Step.dyeing(self) -> Dyeing? {
  match self {
    :dip(dye) => Dyeing { dye }
    :dab(dye, _) => Dyeing { dye, is_dab: true }
    else => none
  }
}

// A spot is muddy once it has had a dye that can't cover its color. A wash doesn't clear that, so
// an egg that ends with no mud never had any.
pub data Spot { color: Dye = :white, is_waxed: Bool = false, is_muddy: Bool = false }

pub fn Spot.after(self, step: Step, region: Int) -> Spot {
  claim if @is_muddy { result.is_muddy }

  match step {
    :pencil => self
    :wax(_) => Spot { ..self, is_waxed: @is_waxed or step.waxes(region) }
    :melt => Spot { ..self, is_waxed: false }
    :wash | :rinse | :dip(_) | :dab(_, _) if @is_waxed => self
    :wash => Spot { ..self, color: :white }
    :rinse => @dyed(orange_rinse)
    :dip(dye) => @dyed(Dyeing { dye })
    :dab(dye, regions) if regions.has(region) => @dyed(Dyeing { dye, is_dab: true })
    :dab(_, _) => self
  }
}

fn Spot.dyed(self, dyeing: Dyeing) -> Spot {
  if not dyeing.can_go_on(@color) { return Spot { ..self, is_muddy: true } }
  Spot { ..self, color: dyeing.dye }
}

// How a region of a fresh egg looks once these steps have been taken.
pub fn spot_after(steps: [Step], region: Int) -> Spot {
  claim terminates

  last = steps.last() else return Spot {}
  spot_after(steps[..steps.size - 1], region).after(last, region)
}

// The color of the shell that's still bare after these steps, apart from any fresh dab.
pub fn bare_after(steps: [Step]) -> Dye {
  claim terminates

  last = steps.last() else return :white
  match last {
    :dip(dye) => dye
    :wash => :white
    :rinse => :orange
    else => bare_after(steps[..steps.size - 1])
  }
}
