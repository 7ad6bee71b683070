// Tells her what her tool is too wide for, and what she can do about it.
import ../rules/design { BandId }
import ../state/studio
import ../warnings { warnings_for }

// With `only`, it covers just that band.
pub view TooFine(only: BandId? = none) {
  live notes = {
    var all = List<Text>()
    for index, ring in studio.pattern.rings {
      if only is none or only == ring.band.id { all.append(warnings_for(studio.pattern, index)) }
    }

    all
  }

  if not @notes.is_empty() {
    <aside class="note too-fine" aria-label="Too fine for your tool">
      <strong>"Too fine for your tool"</strong>
      <ul>
        for note in @notes { <li>{note}</li> }
      </ul>
      <small>"A finer tool, a larger egg, a taller band or fewer repeats would make room."</small>
    </aside>
  }
}
