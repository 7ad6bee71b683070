// Which dye baths an egg needs, and in what order.
import ./dye { Dye }

pub spec fn has_no_repeats(dyes: [Dye]) -> Bool {
  every later in 0..dyes.size {
    every earlier in 0..later { dyes[earlier] != dyes[later] }
  }
}

// There's one bath for each of `colors` but white, and no other.
pub spec fn is_order_of(baths: [Dye], colors: [Dye]) -> Bool {
  has_no_repeats(baths) and every dye: Dye { baths.has(dye) == (dye != :white and colors.has(dye)) }
}

// No two dyes that she has placed are the other way round. A dye that she names twice has the
// earlier of its places.
pub spec fn keeps_order(baths: [Dye], preferred: [Dye]) -> Bool {
  every later in 0..baths.size {
    every earlier in 0..later {
      if preferred.find(baths[earlier]) is some(first)
          and preferred.find(baths[later]) is some(second) {
        first < second
      }
    }
  }
}

pub spec fn runs_light_to_dark(baths: [Dye]) -> Bool {
  every later in 0..baths.size {
    every earlier in 0..later { baths[later].is_darker_than(baths[earlier]) }
  }
}

// `preferred` is the order that the decorator has asked for. It may name dyes that the egg no
// longer has, and leave out ones that she has added since. Each of those goes before the first
// darker dye.
pub fn order_for(colors: [Dye], preferred: [Dye]) -> List<Dye> {
  claim is_order_of(result, colors)
  claim keeps_order(result, preferred)
  claim if preferred.is_empty() { runs_light_to_dark(result) }

  var baths = List<Dye>()
  for done, dye in preferred {
    invariant keeps_order(baths, preferred)
    invariant every bath in baths { preferred.find(bath) is some(at) and at < done }
    invariant every placed in preferred[..done] { not is_missing(placed, baths, colors) }

    if is_missing(dye, baths, colors) { baths.push(dye) }
  }

  for dye in colors {
    invariant keeps_order(baths, preferred)
    invariant every placed in preferred { not is_missing(placed, baths, colors) }

    if is_missing(dye, baths, colors) {
      baths.insert(baths.find_where(other => other.is_darker_than(dye)) else baths.size, dye)
    }
  }

  baths
}

// Her order, once `fresh` has taken the place of `bath`. It names all of the baths, since one that
// she hasn't placed goes by the darkness of the others, and so could move.
pub fn order_after_swap(baths: [Dye], preferred: [Dye], bath: Dye, fresh: Dye) -> List<Dye> {
  // With the swap undone, it has the baths just as they were.
  claim result.map(dye => dye.swapped(bath, fresh)).filter(dye => baths.has(dye)) == baths

  // The dyes that aren't showing keep their places too.
  var order: List<Dye> = copy baths
  for at, dye in preferred {
    invariant order.filter(other => baths.has(other)) == baths

    if order.has(dye) { continue }
    next = order.find_where(other => preferred[at..].has(other) and not preferred[..at].has(other))
    order.insert(next else order.size, dye)
  }

  order.map(dye => dye.swapped(bath, fresh))
}

fn is_missing(dye: Dye, baths: [Dye], colors: [Dye]) -> Bool {
  dye != :white and colors.has(dye) and not baths.has(dye)
}
