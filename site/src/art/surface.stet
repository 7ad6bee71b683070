// A map of the whole shell, which says what region each point of it is in. Since a point is in just
// one, a picture of any stage only has to choose a color for each region.
import ../rules/repeats { Repeats, full_turn, phase }
import ./numbering { codes_for, divider_code }

// Every point is in a region that an egg with this many rings can have.
pub spec fn Surface.is_within(self, ring_count: Int) -> Bool {
  every code in @cells { code < codes_for(ring_count) }
}

// A row goes round the egg at one depth, and holds the cells of just one repeat.
pub data Row { start: u32, width: u16, repeats: Repeats }

// A run of rows, which stops just before `to`.
pub data Rows { from: Int, to: Int }

pub type Surface { pub readonly rows: List<Row> = [], pub readonly cells: List<u8> = [] }
  claim every row in @rows {
    row.width > 0 and Int(row.start) + Int(row.width) <= @cells.size
  }

// Whether any point of the shell has this code.
pub spec fn Surface.shows(self, code: u8) -> Bool {
  any row in 0..@rows.size { @cells_of(row).has(code) }
}

pub fn Surface.new() -> Surface { Surface {} }

// A new row is all dividing line, so whatever its fields leave bare lies between them.
pub fn Surface.add_row(edit self, width: u16, repeats: Repeats) {
  require width > 0
  claim every cell in @cells { cell == divider_code or (old @cells).has(cell) }

  @rows.push(Row { start: u32(@cells.size), width, repeats })
  @cells.grow_by(width, divider_code)
}

// The ends are shares of the repeat, and wrap round it.
pub fn Surface.paint(edit self, row: Int, from: F64, to: F64, code: u8) {
  claim every cell in @cells { cell == code or (old @cells).has(cell) }

  (start, width) = (Int(@rows[row].start), Int(@rows[row].width))
  first = (from * F64(width)).round().to_int_clamped(-width, width)
  last = (to * F64(width)).round().to_int_clamped(first, first + width)
  column = first.floor_mod(width)
  end = column + last - first
  @cells[start + column..start + min(end, width)].fill(code)
  if end > width { @cells[start..start + end - width].fill(code) }
}

pub fn Surface.code_at(self, row: u16, angle: u16) -> u8 {
  claim @shows(result)

  line = @rows[row]
  @cells[Int(line.start) + phase(angle, line.repeats) * Int(line.width) / full_turn]
}

pub fn Surface.cells_of(self, row: Int) -> [u8] {
  require 0 <= row < @rows.size
  claim never panics

  start = Int(@rows[row].start)
  @cells[start..start + Int(@rows[row].width)]
}
