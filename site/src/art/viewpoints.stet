// The places that the guide shows an egg from.
import math { pi }
import ../rules/layout { Ring }
import ../rules/shell { Step }

// Left alone, an egg leans this far toward her, in the large picture and in the small ones.
pub const resting_tilt = 0.2

// `tilt` is how far the tip leans toward her, in radians.
pub data Viewpoint { name: Text, tilt: F64 = resting_tilt, turns: F64 = 0.0 }

// The side is turned to the middle of the widest field that the front may hide.
pub fn viewpoints_for(rings: [Ring], step: Step) -> List<Viewpoint> {
  divided = rings.filter(ring => ring.band.cut != :ribbon)
  turns = 0.5 / F64(divided.map(ring => Int(ring.repeats)).min() else 2)
  round: List<Viewpoint> = [Viewpoint { name: "front" }, Viewpoint { name: "side", turns }]

  // A soak does the same to all of the bare shell, so it needs no pictures of the ends.
  if step.soaks_egg() { return round }
  round
    + [Viewpoint { name: "tip", tilt: pi / 2.0 }, Viewpoint { name: "blunt end", tilt: -pi / 2.0 }]
}
