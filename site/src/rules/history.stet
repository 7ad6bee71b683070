// The eggs that Undo and Redo bring back. This is saved beside the egg, and shared by every tab.
import json { Json }
import ./design { Design }

pub const most_steps = 200

// Undo brings back the last of `earlier`, and Redo the first of `later`.
pub data History { earlier: List<Design> = [], present: Design, later: List<Design> = [] }

pub History is Json

pub spec fn History.eggs(self) -> [Design] { @earlier + [@present] + @later }

// If `egg` isn't the present one, the change to it is one more step.
pub fn History.leading_to(self, egg: Design) -> History {
  claim result.present == egg
  claim if egg == @present { result == self }
  claim if egg != @present {
    result.earlier.last() == @present and result.later.is_empty()
  }

  // Only the oldest steps are forgotten, and never one of the last fifty.
  claim if egg != @present {
    result.earlier.size >= min(@earlier.size + 1, 50)
      and result.earlier == (@earlier + [@present])[@earlier.size + 1 - result.earlier.size..]
  }

  if egg == @present { return self }
  kept = @earlier[max(@earlier.size + 1 - most_steps, 0)..]
  History { earlier: kept + [@present], present: egg }
}

// Undo and Redo move by one egg, and lose none.
pub fn History.undone(self) -> History? {
  claim (result is none) == @earlier.is_empty()
  claim if result is some(back) {
    back.eggs() == @eggs() and back.earlier.size == @earlier.size - 1
  }

  present = try @earlier.last()
  History { earlier: @earlier[..@earlier.size - 1], present, later: [@present] + @later }
}

pub fn History.redone(self) -> History? {
  claim (result is none) == @later.is_empty()
  claim if result is some(on) {
    on.eggs() == @eggs() and on.earlier.size == @earlier.size + 1
  }

  present = try @later.first()
  History { earlier: @earlier + [@present], present, later: @later[1..] }
}
