// The egg that's being designed, which is saved at each change.
import storage
import extra/undo
import ../art/pattern { Pattern }
import ../rules/design { Design }
import ../starters { Starter }

// This many rows are finer than the pixels of the largest picture.
pub const map_rows = 2048

var history = undo.History<Design>.new(max_steps: 200)

// Undoing here would throw away what another tab has just saved.
live saved = storage.slot("egg", Starter.rose.design(), on.outside_change: forget_history())

pub live design = @saved.value
pub live pattern = Frozen.of(Pattern(@design, map_rows))
pub live is_untouched = @design == Starter.rose.design()
pub live can_undo = @history.can_undo()
pub live can_redo = @history.can_redo()

// While a slider is being dragged, only its first move is a step to undo.
var is_sliding = false

pub fn replace_design(take next: Design) {
  stop_sliding()
  slide_to(next)
  stop_sliding()
}

pub fn slide_to(take next: Design) {
  if next == @design { return }
  if not @is_sliding { @history.record(@design) }
  @is_sliding = true
  @saved.set(next)
}

pub fn stop_sliding() { @is_sliding = false }

pub fn change(make_change: fn(edit Design)) {
  var next = copy @design
  make_change(edit next)
  replace_design(next)
}

fn forget_history() {
  stop_sliding()
  @history.clear()
}

pub fn undo() {
  stop_sliding()
  var earlier = copy @design
  if @history.undo(edit earlier) { @saved.set(earlier) }
}

pub fn redo() {
  stop_sliding()
  var later = copy @design
  if @history.redo(edit later) { @saved.set(later) }
}
