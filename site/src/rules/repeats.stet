// How many times a band's pattern goes round the egg, and where each repeat lies.
import ./tool { Microns }

pub const least_repeats = 2
pub const most_repeats = 48
pub type Repeats = Int where least_repeats <= it <= most_repeats

// These can all be marked out on a shell by halving, with at most one split into three or five.
const easy_counts: [Repeats] = [2, 4, 6, 8, 10, 12, 16, 20, 24, 32, 40, 48]

// How much too long or short a row of motifs would be, if none of them were stretched to fit.
fn misfit(count: Repeats, girth: Microns, width: Microns) -> Int { (count * width - girth).abs() }

// The count for motifs that would like to be `width` wide, in a band that's `girth` round.
pub fn fitted_repeats(girth: Microns, width: Microns) -> Repeats {
  claim easy_counts.has(result)
  claim every other in easy_counts {
    (result * width - girth).abs() <= (other * width - girth).abs()
  }

  easy_counts.min_by(count => misfit(count, girth, width)) else panic("there are easy counts")
}

// An angle round the egg is counted in steps, of which this many make a turn.
pub const full_turn = 65_536
pub type Angle = Int where 0 <= it < full_turn

// How far through its repeat the band is at this angle, where a whole repeat is a full turn. The
// egg's picture is looked up by this, so it's what makes a band meet itself with no seam.
pub fn phase(angle: Size, repeats: Repeats) -> Angle { angle % full_turn * repeats % full_turn }

// Walking once round the egg, the pattern advances evenly at every step, even the last one, which
// leads back to the start.
pub proof fn has_no_seam(angle: Angle, repeats: Repeats) {
  claim phase((angle + 1) % full_turn, repeats) == (phase(angle, repeats) + repeats) % full_turn
}

// On that walk the pattern starts over exactly `repeats` times, so no motif is cut short.
pub proof fn holds_whole_repeats(repeats: Repeats) {
  claim phase(0, repeats) == 0
  claim starts_by(full_turn, repeats) == repeats

  counts_starts(full_turn, repeats)
}

// How many times the pattern has come to its end and started over, on the way to this angle.
spec fn starts_by(angle: Size, repeats: Repeats) -> Int {
  if angle == 0 { return 0 }
  starts_over = phase(angle, repeats) < phase(angle - 1, repeats)
  starts_by(angle - 1, repeats) + (if starts_over { 1 } else { 0 })
}

proof fn counts_starts(angle: Size, repeats: Repeats) {
  require angle <= full_turn
  claim starts_by(angle, repeats) * full_turn + phase(angle, repeats) == angle * repeats

  if angle > 0 { counts_starts(angle - 1, repeats) }
}
