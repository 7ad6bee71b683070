// What she's told is too fine for her tool.
import ./art/pattern { Pattern }
import ./wording { simplifications }

// A sentence for each such thing in the ring that's this many down from the tip.
pub fn warnings_for(pattern: Pattern, index: Int) -> List<Text> {
  simplifications(index + 1, pattern.rings[index])
}
