// Which dyes can be dabbed.
import ./dye { Dye }

pub const most_dab_percent = 20

// The list of dyes shows this number, so the limit goes by what she sees there.
pub fn whole_percent(share: F64) -> Int { (share * 100.0).round().to_int_clamped() }

pub type Obstacle = colors_the_lines | covers_too_much

// `share` is how much of the egg has this dye, from 0 to 1.
pub fn obstacle_to_dab(dye: Dye, line: Dye, share: F64) -> Obstacle? {
  claim (result is none) == (dye != line and whole_percent(share) <= 20)

  if dye == line { return :colors_the_lines }
  if whole_percent(share) > most_dab_percent { return :covers_too_much }
  none
}
