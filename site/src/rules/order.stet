// Which dyes an egg needs, and in what order.
import ./covering { dyeing_of }
import ./dye { Dye }
import ./search { Choice, cheapest_order, dyes_of, is_allowed, price_of, wash_price }

part proofs/order

pub spec fn has_no_repeats(dyes: [Dye]) -> Bool {
  every later in 0..dyes.size {
    every earlier in 0..later { dyes[earlier] != dyes[later] }
  }
}

// It has each of `colors` but white once, and no other.
pub spec fn is_order_of(order: [Dye], colors: [Dye]) -> Bool {
  has_no_repeats(order) and every dye: Dye { order.has(dye) == (dye != :white and colors.has(dye)) }
}

// No two dyes that she has placed are the other way round. A dye that she names twice has the
// earlier of its places.
pub spec fn keeps_order(order: [Dye], preferred: [Dye]) -> Bool {
  every later in 0..order.size {
    every earlier in 0..later {
      if preferred.find(order[earlier]) is some(first)
          and preferred.find(order[later]) is some(second) {
        first < second
      }
    }
  }
}

// How many washes these dyes need, on a shell that starts out as `bare`. The order is chosen before
// any wash is turned into a rinse, so this file knows nothing of those.
pub spec fn washes_for(order: [Dye], dabs: [Dye], bare: Dye) -> Int {
  dye = order.first() else return 0
  dyeing = dyeing_of(dye, dabs)
  (if dyeing.can_go_on(bare) { 0 } else { 1 }) + washes_for(order[1..], dabs, dyeing.leaves(bare))
}

// No order that keeps hers needs fewer washes than this, with the same dabs.
pub spec fn has_fewest_washes(washes: Int, colors: [Dye], preferred: [Dye], dabs: [Dye]) -> Bool {
  every other: List<Dye> {
    if is_order_of(other, colors) and keeps_order(other, preferred) {
      washes <= washes_for(other, dabs, :white)
    }
  }
}

// `preferred` is the order that the decorator has asked for. It may name dyes that the egg no
// longer has, and leave out ones that she has added since.
pub fn order_for(colors: [Dye], preferred: [Dye], dabs: [Dye]) -> List<Dye> {
  claim is_order_of(result, colors)
  claim keeps_order(result, preferred)
  claim has_fewest_washes(washes_for(result, dabs, :white), colors, preferred, dabs)

  dyes = Dye.all.filter(dye => dye != :white and colors.has(dye))
  choices = dyes.map(dye => Choice { dyeing: dyeing_of(dye, dabs) })
  best = cheapest_order(choices, preferred)
  prove every dye: Dye { dyes_of(choices).has(dye) == dyes.has(dye) }
  proof cheapest_has_fewest_washes(best, choices, colors, preferred, dabs)
  best.map(it => it.dyeing.dye)
}

// Her order, once `fresh` has taken the place of `replaced`. It names all of the egg's `dyes`,
// since one that she hasn't placed goes where it needs the fewest washes, and so could move.
pub fn order_after_swap(dyes: [Dye], preferred: [Dye], replaced: Dye, fresh: Dye) -> List<Dye> {
  // With the swap undone, it has the dyes just as they were.
  claim result.map(dye => dye.swapped(replaced, fresh)).filter(dye => dyes.has(dye)) == dyes

  // The dyes that aren't showing keep their places too.
  var order: List<Dye> = copy dyes
  for at, dye in preferred {
    invariant order.filter(other => dyes.has(other)) == dyes

    if order.has(dye) { continue }
    next = order.find_where(other => preferred[at..].has(other) and not preferred[..at].has(other))
    order.insert(next else order.size, dye)
  }

  order.map(dye => dye.swapped(replaced, fresh))
}
