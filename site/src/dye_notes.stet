// What she's told about her dyes: what her order costs, what more dabs would save, and why a dye
// that she chose to dab is dipped.
import ./art/pattern { Pattern }
import ./rules/dabs { most_dab_percent }
import ./rules/dye { Dye }
import ./rules/plan { Cleanings }
import ./wording { listed, percent }

// Takes what her order needs, which is at least one wash or rinse, and what the page's would.
pub fn order_note(hers: Cleanings, pages: Cleanings) -> Text {
  if not pages.are_fewer_than(hers) {
    return "This order needs {cleanings_named(hers)}, and reordering alone wouldn't save a step."
  }

  // If she has a rinse, "no wash" would sound as if that stayed.
  nothing = if hers.rinses > 0 { "none" } else { "no wash" }
  fewer = if pages.total() == 0 { Text(nothing) } else { cleanings_named(pages) }
  "This egg needs {cleanings_named(hers)} in your order, and {fewer} in the page's."
}

// `after` is what the egg would need with the offered dabs.
pub fn offer_note(pattern: Pattern, offered: [Dye], after: Cleanings) -> Text {
  with_shares = offered.map(dye => "{dye.title} ({percent(pattern.share_of(dye))})")
  "Dabbing {listed(with_shares)} would {saving_named(pattern.cleanings(), after)}."
}

// Fewer in all may still be more of one kind, and she'd want to know of a new wash.
fn saving_named(before: Cleanings, after: Cleanings) -> Text {
  (saved, added) = (excess(before, after), excess(after, before))
  drawback = if added.total() > 0 { ", but add {cleanings_named(added)}" } else { "" }
  "save {cleanings_named(saved)}{drawback}"
}

fn excess(these: Cleanings, over: Cleanings) -> Cleanings {
  Cleanings {
    washes: max(these.washes - over.washes, 0),
    rinses: max(these.rinses - over.rinses, 0),
  }
}

// As in "1 wash and 2 rinses". A kind that isn't needed is left out.
fn cleanings_named(cleanings: Cleanings) -> Text {
  var counts = List<Text>()
  if cleanings.washes > 0 { counts.push(cleanings.washes.with_noun("wash", "washes")) }
  if cleanings.rinses > 0 { counts.push(cleanings.rinses.with_noun("rinse", "rinses")) }
  listed(counts)
}

// There's a reason only if she chose to dab this dye, and the egg doesn't allow it.
pub fn reason_for_dipping(pattern: Pattern, dye: Dye) -> Text? {
  if not pattern.design.wants_dab(dye) { return none }
  match try pattern.obstacle_to_dab(dye) {
    :colors_the_lines => "{dye.title} is dipped, since it's the lines' color."
    :covers_too_much => {
      share = percent(pattern.share_of(dye))
      "{dye.title} is dipped, since it's {share} of the egg, and a dab can be {most_dab_percent}% at most."
    }
  }
}
