// Finds what she has clicked, in a picture of an egg.
import ../rules/design { BandId, Slot }
import ./camera { point_under }
import ./numbering { place_of }
import ./pattern { Pattern }

// The band and the fill at a point of the picture, which is given as it is to `point_under`. A line
// counts as part of the band's first fill.
pub fn fill_under(pattern: Pattern, tilt: F64, turns: F64, x: F64, y: F64) -> (BandId, Slot)? {
  (row, angle) = try point_under(pattern.surface, tilt, turns, x, y)
  ring = pattern.rings.first_where(it => row < pattern.rows_of(it).to)
    else panic("the rings cover the map")
  is_second = place_of(pattern.surface.code_at(row, angle)) is :part(_, :second, _)
  (ring.band.id, if is_second { Slot.second } else { Slot.first })
}
