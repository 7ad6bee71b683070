// Which way the large egg is facing.
import ../art/viewpoints { resting_tilt }

const seconds_a_turn = 26.0
const most_tilt = 1.45

// In seconds. A slow turn looks smooth at thirty pictures a second, and more only drain a battery.
const shortest_move = 0.03

pub var turns = 0.0
pub var tilt = resting_tilt
pub var is_turning = not Window.matches_media("(prefers-reduced-motion: reduce)")

// The egg stands still while it's held.
pub var is_held = false

var seconds_waiting = 0.0

pub fn advance(seconds: F64) {
  if @is_held or not @is_turning { return }
  @seconds_waiting += seconds
  if @seconds_waiting >= shortest_move {
    @turns += replace(edit @seconds_waiting, 0.0) / seconds_a_turn
  }
}

// The distances are shares of the picture's height, and the shell roughly follows them.
pub fn push(right: F64, down: F64) {
  @turns -= right * 0.42
  @tilt = (@tilt + down * 2.4).clamp(-most_tilt, most_tilt)
}

pub fn hold(is_held: Bool) { @is_held = is_held }

pub fn toggle_turning() { @is_turning = not @is_turning }
