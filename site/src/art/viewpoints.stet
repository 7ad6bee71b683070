// The places that the guide shows an egg from.
import ../rules/layout { Ring }

// `tilt` is how far the tip leans toward her, in radians.
pub data Viewpoint { name: Text, tilt: F64 = 0.2, turns: F64 = 0.0 }

// The second is turned to the middle of the widest field that the first may hide.
pub fn viewpoints_for(rings: [Ring]) -> List<Viewpoint> {
  divided = rings.filter(ring => ring.band.cut != :ribbon)
  turns = 0.5 / F64(divided.map(ring => Int(ring.repeats)).min() else 2)
  [Viewpoint { name: "front" }, Viewpoint { name: "side", turns }]
}
