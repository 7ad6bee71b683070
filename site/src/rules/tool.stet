// The kistka, which is the funnel that the wax is written with.
import json { Json }

// The rules measure in whole thousandths of a millimeter, so that their comparisons are exact.
pub type Microns = Int where 0 <= it <= 1_000_000

pub table Tool | title: Str   | line_width: Microns {
  extra_fine   | "Extra fine" | 300
  fine         | "Fine"       | 450
  medium       | "Medium"     | 700
  heavy        | "Heavy"      | 1000
}

pub Tool is Json

pub fn to_microns(millimeters: F64) -> Microns {
  (millimeters * 1000.0).floor().to_int_clamped(0, 1_000_000)
}

pub fn to_millimeters(length: Microns) -> F64 { F64(length) / 1000.0 }
