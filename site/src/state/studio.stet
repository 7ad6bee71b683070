// The egg that's being designed, and the steps to undo. Both are saved, and shared by every tab.
import storage
import widgets/toasts
import ../art/pattern { Pattern }
import ../rules/design { Design }
import ../rules/history { History }
import ../starters { Starter }

// This many rows are finer than the pixels of the largest picture.
pub const map_rows = 2048

live saved = storage.slot("egg", Starter.rose.design(), on.outside_change: @is_sliding = false)

// The steps are kept apart, so that the egg opens even if they can't be read.
live saved_steps = storage.slot("steps", History { present: Starter.rose.design() })

pub live design = @saved.value
pub live pattern = Frozen.of(Pattern(@design, map_rows))
pub live is_untouched = @design == Starter.rose.design()

// The egg may be ahead of the saved steps, as it is during a drag. That counts as one more step.
live history = @saved_steps.found?.leading_to(@design) else History { present: @design }

pub live can_undo = not @history.earlier.is_empty()
pub live can_redo = not @history.later.is_empty()

// While a slider is being dragged only the egg is saved, so the whole drag is one step.
var is_sliding = false

task tell_of_unreadable_egg {
  run while @saved.is_unreadable

  toasts.show(
    "Your saved egg couldn't be read, so the page started over.",
    kind: :error,
    duration: 0s,
  )
}

// Every control changes the egg with this, as one step to undo, except for a slider, which uses
// `slide_to`. A drag that's under way ends first, as a step of its own.
pub fn replace_design(take next: Design) {
  stop_sliding()
  if next == @design { return }

  // Another tab may have saved an egg without its step, and Undo has to bring that one back too.
  save_steps()
  @saved.set(next)
  save_steps()
}

// One move of a slider. The drag's step is saved by `stop_sliding`, or dropped by
// `take_back_slide`.
pub fn slide_to(take next: Design) {
  if next == @design { return }
  if not @is_sliding { save_steps() }
  @is_sliding = true
  @saved.set(next)
}

pub fn stop_sliding() {
  if @is_sliding { save_steps() }
  @is_sliding = false
}

// The saved steps still have the egg from before the drag, and what Redo would have brought back.
pub fn take_back_slide() {
  if @is_sliding { @saved.set(@saved_steps.value.present) }
  @is_sliding = false
}

// Brings the saved steps up to the egg as it is now.
fn save_steps() {
  read_again()
  if @saved_steps.found != @history { @saved_steps.set(@history) }
}

// A tab that was frozen may have missed another's changes, and mustn't save over them.
fn read_again() {
  @saved.read_again()
  @saved_steps.read_again()
}

pub fn undo() { travel(history => history.undone()) }

pub fn redo() { travel(history => history.redone()) }

fn travel(step: fn(History) -> History?) {
  @is_sliding = false
  read_again()
  next = step(@history) else return
  @saved.set(next.present)
  @saved_steps.set(next)
}
