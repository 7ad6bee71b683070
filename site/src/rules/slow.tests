// A slow model of the order, from the ticket's words. It tries every order that there is.
import ./covering { covers }
import ./dye { Dye }

fn every_order(dyes: [Dye]) -> List<List<Dye>> {
  if dyes.is_empty() { return [[]] }
  dyes.flat_map(first => every_order(dyes.filter(dye => dye != first)).map(rest => [first] + rest))
}

pub fn count_washes(order: [Dye], dabs: [Dye]) -> Int {
  var bare = Dye.white, washes = 0
  for dye in order {
    is_stripped = dye == :orange and not dabs.has(dye) and (bare == :sky or bare == :green)
    if not covers(dye, bare) and not is_stripped {
      washes += 1
      bare = :white
    }

    if not dabs.has(dye) { bare = dye }
  }

  washes
}

pub fn best_order(colors: [Dye], preferred: [Dye], dabs: [Dye]) -> List<Dye> {
  allowed = every_order(Dye.all[1..].filter(dye => colors.has(dye))).filter(order => {
    places = order.filter_map(dye => preferred.find(dye))
    places == places.sorted()
  })

  allowed.min_by(order => (count_washes(order, dabs), order.map(dye => Int(dye))))
    else panic("her order is one of them")
}
