// Why the cheapest order has the fewest washes, when nothing else has a price.
part of order

spec fn are_free(choices: [Choice], dabs: [Dye]) -> Bool {
  every choice in choices {
    choice == Choice { dyeing: dyeing_of(choice.dyeing.dye, dabs) }
  }
}

proof fn washes_are_priced(order: [Choice], dabs: [Dye], bare: Dye) {
  require are_free(order, dabs)
  claim price_of(order, bare) == wash_price * washes_for(dyes_of(order), dabs, bare)

  if order.first() is some(first) {
    washes_are_priced(order[1..], dabs, first.dyeing.leaves(bare))
  }
}

proof fn has_each_choice(order: [Choice], choices: [Choice], dabs: [Dye]) {
  require are_free(order, dabs) and are_free(choices, dabs)
  require every dye: Dye { dyes_of(order).has(dye) == dyes_of(choices).has(dye) }
  claim every choice in order { choices.has(choice) }
}

proof fn cheapest_has_fewest_washes(
  best: [Choice],
  choices: [Choice],
  colors: [Dye],
  preferred: [Dye],
  dabs: [Dye],
) {
  require are_free(choices, dabs) and is_allowed(best, choices, preferred)
  require every dye: Dye {
    dyes_of(choices).has(dye) == (dye != :white and colors.has(dye))
  }

  require every other: List<Choice> {
    if is_allowed(other, choices, preferred) { price_of(best, :white) <= price_of(other, :white) }
  }

  claim has_fewest_washes(washes_for(dyes_of(best), dabs, :white), colors, preferred, dabs)

  washes_are_priced(best, dabs, :white)
  prove every other: List<Dye> {
    if is_order_of(other, colors) and keeps_order(other, preferred) {
      washes_for(dyes_of(best), dabs, :white) <= washes_for(other, dabs, :white)
    }
  } by {
    rival = other.map(dye => Choice { dyeing: dyeing_of(dye, dabs) })
    prove dyes_of(rival) == other
    has_each_choice(rival, choices, dabs)
    washes_are_priced(rival, dabs, :white)
  }
}
