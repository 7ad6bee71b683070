// The egg that's being designed, which is saved at each change.
import storage
import extra/undo
import ../art/pattern { Pattern }
import ../rules/design { Design }
import ../starters { Starter }

// This many rows are finer than the pixels of the largest picture.
pub const map_rows = 2048

var history = undo.History<Design>.new(max_steps: 200)

// Undoing here would throw away what another tab has just saved.
live saved = storage.slot("egg", Starter.rose.design(), on.outside_change: @history.clear())

pub live design = @saved.value
pub live pattern = Frozen.of(Pattern(@design, map_rows))
pub live can_undo = @history.can_undo()
pub live can_redo = @history.can_redo()

pub fn replace_design(take next: Design) {
  if next == @design { return }
  @history.record(@design)
  @saved.set(next)
}

pub fn undo() {
  var earlier = copy @design
  if @history.undo(edit earlier) { @saved.set(earlier) }
}

pub fn redo() {
  var later = copy @design
  if @history.redo(edit later) { @saved.set(later) }
}
