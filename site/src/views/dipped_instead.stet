// Tells her why a dye that she chose to dab is dipped.
import ../rules/dabs { most_dab_percent }
import ../rules/dye { Dye }
import ../state/studio
import ../wording { percent }

fn reason_for(dye: Dye) -> Text? {
  if not studio.design.wants_dab(dye) { return none }
  match try studio.pattern.obstacle_to_dab(dye) {
    :colors_the_lines => "{dye.title} is dipped, since it's the lines' color."
    :covers_too_much => {
      share = percent(studio.pattern.share_of(dye))
      "{dye.title} is dipped, since it's {share} of the egg, and a dab can be {most_dab_percent}% at most."
    }
  }
}

pub view DippedInstead() {
  live reasons = studio.pattern.dyes().filter_map(dye => reason_for(dye))

  if not @reasons.is_empty() {
    <aside class="note dipped-instead" aria-label="Dipped instead of dabbed">
      <ul>
        for reason in @reasons { <li>{reason}</li> }
      </ul>
      <small>"Your choice of Dab is remembered, and comes back when it can."</small>
    </aside>
  }
}
