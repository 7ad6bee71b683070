import ../rules/design { Band }
import ../testing/samples { design_from }
import ./camera { point_under }
import ./numbering { code_count }
import ./pattern { Pattern }

// A hen's egg has 7,179 square millimeters of shell, and its picture is 58.1 mm tall.
const shell_area = 7_179.0
const picture_area = 58.1 * 58.1

// How many square millimeters of the picture each code of the map takes.
fn areas_seen(pattern: Pattern, from: Viewpoint) -> List<F64> {
  var areas = List.filled(code_count, 0.0)
  for pixel in 0..100 * 100 {
    (x, y) = (F64(pixel % 100) / 100.0 - 0.495, F64(pixel / 100) / 100.0 - 0.495)
    (row, angle) = point_under(pattern.surface, from.tilt, from.turns, x, y) else continue
    areas[pattern.surface.code_at(row, angle)] += picture_area / (100.0 * 100.0)
  }

  areas
}

// A region that's under 10 square millimeters a repeat could fall between these coarse pixels.
test "some picture shows a repeat of each region, at a third of its size or more" (
  bands: List<Band>,
) {
  set_time_limit(2m)
  pattern = Pattern(design_from(bands, :hen, :fine), 200)
  pictures = viewpoints_for(pattern.rings, :wax([0])).map(from => areas_seen(pattern, from))
  for region in pattern.regions {
    :part(ring, _, _) = region.place else continue
    area = region.share * shell_area / F64(pattern.rings[ring].repeats)
    if area >= 10.0 { expect pictures.any(seen => seen[region.code] >= area / 3.0) }
  }
}
