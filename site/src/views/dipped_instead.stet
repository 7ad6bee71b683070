// Tells her why a dye that she chose to dab is dipped.
import ../dye_notes { reason_for_dipping }
import ../state/studio

pub view DippedInstead() {
  live reasons = studio.pattern.dyes().filter_map(dye => reason_for_dipping(studio.pattern, dye))

  if not @reasons.is_empty() {
    <aside class="note dipped-instead" aria-label="Dipped instead of dabbed">
      <ul>
        for reason in @reasons { <li>{reason}</li> }
      </ul>
      <small>"Your choice of Dab is remembered, and comes back when it can."</small>
    </aside>
  }
}
