// Which dye baths an egg needs, and in what order.
import ./dye { Dye }

pub spec fn has_no_repeats(dyes: [Dye]) -> Bool {
  every later in 0..dyes.size {
    every earlier in 0..later { dyes[earlier] != dyes[later] }
  }
}

// There's one bath for each of `colors` but white, and no other.
pub spec fn are_baths_for(baths: [Dye], colors: [Dye]) -> Bool {
  has_no_repeats(baths) and every dye: Dye { baths.has(dye) == (dye != :white and colors.has(dye)) }
}

// `preferred` is the order that the decorator has asked for. It may name dyes that the egg no
// longer has, and leave out ones that she has added since. Each of those goes before the first
// darker dye.
pub fn baths_for(colors: [Dye], preferred: [Dye]) -> List<Dye> {
  claim are_baths_for(result, colors)

  var baths = List<Dye>()
  for dye in preferred {
    if is_missing(dye, baths, colors) { baths.push(dye) }
  }

  for dye in colors {
    if is_missing(dye, baths, colors) {
      baths.insert(baths.find_where(other => other.is_darker_than(dye)) else baths.size, dye)
    }
  }

  baths
}

fn is_missing(dye: Dye, baths: [Dye], colors: [Dye]) -> Bool {
  dye != :white and colors.has(dye) and not baths.has(dye)
}
