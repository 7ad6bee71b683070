// Which step of the making the large egg shows.
import ./studio

const sweep_seconds = 0.9
const time_a_step = 2s

// None stands for the finished egg.
var chosen: Int? = none

pub live step = min(@chosen else studio.pattern.last_step(), studio.pattern.last_step())
pub live is_finished_egg = @chosen is none

// How far the step's change has swept over the egg, from 0 to 1.
pub var progress = 1.0

pub fn advance(seconds: F64) {
  if @progress < 1.0 { @progress = min(@progress + seconds / sweep_seconds, 1.0) }
}

pub fn show(next: Int) {
  play.stop()
  begin(next)
}

pub fn pause() { play.stop() }

pub fn show_finished_egg() {
  play.stop()
  @chosen = none
  @progress = 1.0
}

// Goes on from the step that's showing, or starts over if that's the last.
pub action play() {
  skip if running

  last = studio.pattern.last_step()
  for next in (if @step == last { 0 } else { @step + 1 })..=last {
    begin(next)
    await sleep(time_a_step)
  }

  @chosen = none
}

fn begin(next: Int) {
  @chosen = next
  @progress = if Window.matches_media("(prefers-reduced-motion: reduce)") { 1.0 } else { 0.0 }
}

// A change to the design renumbers its steps, and she'll want to see what it did.
task follow_design {
  restart on studio.design

  show_finished_egg()
}
