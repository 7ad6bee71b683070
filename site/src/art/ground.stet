// Finds whether the tool's round tip fits anywhere in the ground that a field's motif leaves. The
// map is too coarse to tell with a fine tool, so this lays the field out again at the tool's scale.
import math { pi }
import ../rules/layout { Placed, Ring }
import ../rules/tool { to_millimeters }
import ./painter { Stencil, stencil_for, trace_motif }

// The tip's radius, in rows. The rows can make a ground seem half a row wider than it is, or one
// narrower, which is a twelfth of the tool.
const tip_rows = 6

// A stretch of one row. Its ends are shares of a repeat, from the field's center line.
data Stretch { left: F64, right: F64 }

// `girth` is in rows.
data GroundRow { girth: F64, bare: List<Stretch> }
data Ground { first_row: Int, rows: List<GroundRow>, rows_on_egg: Int, repeats: F64 }

pub fn has_room_for_tip(rings: [Ring], index: Int, placed: Placed) -> Bool {
  length = placed.field.egg.tip_to_base()
  row_height = to_millimeters(placed.fit.tool.line_width) / F64(2 * tip_rows)
  rows_on_egg = (length / row_height).round().to_int() else panic("an egg has a length")
  whole = stencil_for(rings, index, placed, F64(rows_on_egg) / length)

  // This runs at each move of a slider. Most grounds have room in a strip of a few tips, so that's
  // tried first.
  from = whole.rows.size / 4
  to = min(from + 10 * tip_rows, whole.rows.size)
  strip = Stencil { ..whole, first_row: whole.first_row + from, rows: whole.rows[from..to] }
  [strip, whole].any(stencil => ground_in(rings[index], placed, stencil, rows_on_egg).has_room())
}

fn ground_in(ring: Ring, placed: Placed, stencil: Stencil, rows_on_egg: Int) -> Ground {
  var covered = List.filled(stencil.rows.size, List<Stretch>())
  trace_motif(ring, placed, stencil, (_, spans) => {
    for span in spans {
      down = span.row - stencil.first_row
      row = stencil.rows.get(down) else continue
      (left, right) = (max(span.left, -row.reach), min(span.right, row.reach))
      if left < right {
        covered[down].push(Stretch { left: left / row.repeat, right: right / row.repeat })
      }
    }
  })

  repeats = F64(ring.repeats)
  var rows = List<GroundRow>()
  for down, row in stencil.rows {
    if placed.field.has_sides {
      covered[down].push(Stretch { left: -0.5, right: -row.reach / row.repeat })
      covered[down].push(Stretch { left: row.reach / row.repeat, right: 0.5 })
    }

    rows.push(GroundRow { girth: row.repeat * repeats, bare: between(covered[down]) })
  }

  Ground { first_row: stencil.first_row, rows, rows_on_egg, repeats }
}

// What's left of a row. The first and last stretches run on into the neighboring repeats.
fn between(covered: [Stretch]) -> List<Stretch> {
  last = covered.max_by(it => it.right)
    else return [Stretch { left: -F64.infinity(), right: F64.infinity() }]
  sorted = covered.sorted_by(it => it.left)
  var bare = List<Stretch>(), left = last.right - 1.0
  for stretch in sorted {
    if left < stretch.left { bare.push(Stretch { left, right: stretch.left }) }
    left = max(left, stretch.right)
  }

  bare.push(Stretch { left, right: sorted[0].left + 1.0 })
  bare
}

fn Ground.has_room(self) -> Bool {
  for center in 0..@rows.size {
    if @takes_tip(center, -tip_rows, Stretch { left: -0.5, right: 0.5 }) { return true }
  }

  false
}

// Whether the tip can be centered somewhere in `places`, on the row `center`, so that its rows from
// `down` onward touch only ground.
fn Ground.takes_tip(self, center: Int, down: Int, places: Stretch) -> Bool {
  if down > tip_rows { return true }

  // What the tip covers beyond a pole is the far side of the rows before it.
  if not (0 <= @first_row + center + down < @rows_on_egg) {
    return @takes_tip(center, down + 1, places)
  }

  row = @rows.get(center + down) else return false

  // The line between two points of the shell is the long side of a right triangle. One leg is the
  // gap between their rows. If those have girths a and b, and the points are t turns apart, the
  // other is sqrt(a * b) * sin(t * pi) / pi.
  leg = F64(tip_rows * tip_rows - down * down).sqrt()
  reach = min(leg * pi / (row.girth * @rows[center].girth).sqrt(), 1.0).asin() / pi * @repeats
  row.bare.any(bare => {
    (left, right) = (max(places.left, bare.left + reach), min(places.right, bare.right - reach))
    left < right and @takes_tip(center, down + 1, Stretch { left, right })
  })
}
