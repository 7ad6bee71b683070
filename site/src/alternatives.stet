// What else she could do with an egg's dyes: swap one, dab more, or let the page choose the order.
import ./art/pattern { Pattern }
import ./rules/dabs { Patch, dabs_worth_adding }
import ./rules/design { Design }
import ./rules/dye { Dye }
import ./rules/order { order_after_swap }
import ./rules/plan { Cleanings, cleanings_in, plan }

// The design that she gets by swapping one of the egg's dyes for another color.
pub fn design_after_swap(pattern: Pattern, dye: Dye, other: Dye) -> Design {
  var next = copy pattern.design
  next.swap_dyes(dye, other)
  is_new_dye = other != :white and not pattern.dyes().has(other)
  if is_new_dye and not next.dye_order.is_empty() {
    next.dye_order = order_after_swap(pattern.dyes(), next.dye_order, dye, other)
  }

  next
}

// The dyes that would save washes or rinses if she dabbed them too.
pub fn dabs_to_offer(pattern: Pattern) -> List<Dye> {
  dyes = pattern.dyes()
  spare = dyes.filter(dye => not pattern.dabs.has(dye) and pattern.obstacle_to_dab(dye) is none)
  patches = spare.map(dye => Patch { dye, share: pattern.share_of(dye) })
  dabs_worth_adding(dyes, pattern.design.dye_order, pattern.dabs, patches)
}

// What the egg would need if she dabbed these dyes too, and kept her order.
pub fn cleanings_with_dabs(pattern: Pattern, more_dabs: [Dye]) -> Cleanings {
  cleanings_for(pattern, pattern.design.dye_order, pattern.dabs + more_dabs)
}

// What the egg would need if she placed no dye, and kept her dabs.
pub fn cleanings_in_pages_order(pattern: Pattern) -> Cleanings {
  cleanings_for(pattern, [], pattern.dabs)
}

fn cleanings_for(pattern: Pattern, preferred: [Dye], dabs: [Dye]) -> Cleanings {
  cleanings_in(plan(pattern.dyes(), preferred, dabs, wants_rinses: pattern.design.wants_rinses))
}
