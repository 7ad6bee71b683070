// What each step of the craft does to a spot on the shell. The plan is proved against this, and the
// guide's pictures are drawn from it.
import ./covering { bath_covers }
import ./dye { Dye }

pub type Step = pencil | wax(regions: List<Int>) | wash | dip(Dye) | melt

pub fn Step.waxes(self, region: Int) -> Bool { self is :wax(regions) and regions.has(region) }

pub fn Step.dye(self) -> Dye? {
  if self is :dip(dye) { dye } else { none }
}

// A spot is muddy once it has had a dye that can't cover its color. A wash doesn't clear that, so
// an egg that ends with no mud never had any.
pub data Spot { color: Dye = :white, is_waxed: Bool = false, is_muddy: Bool = false }

pub fn Spot.after(self, step: Step, region: Int) -> Spot {
  match step {
    :pencil => self
    :wax(_) => Spot { ..self, is_waxed: @is_waxed or step.waxes(region) }
    :melt => Spot { ..self, is_waxed: false }
    :wash | :dip(_) if @is_waxed => self
    :wash => Spot { ..self, color: :white }
    :dip(dye) if bath_covers(dye, @color) => Spot { ..self, color: dye }
    :dip(_) => Spot { ..self, is_muddy: true }
  }
}

// How a region of a fresh egg looks once these steps have been taken.
pub fn spot_after(steps: [Step], region: Int) -> Spot {
  claim terminates

  last = steps.last() else return Spot {}
  spot_after(steps[..steps.size - 1], region).after(last, region)
}

// The color of the shell that's still bare after these steps.
pub fn bare_after(steps: [Step]) -> Dye {
  claim terminates

  last = steps.last() else return :white
  match last {
    :dip(dye) => dye
    :wash => :white
    else => bare_after(steps[..steps.size - 1])
  }
}
