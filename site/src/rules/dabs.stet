// Which dyes can be dabbed, and which are worth it.
import ./covering { Dyeing, dyeing_of }
import ./dye { Dye }
import ./search { Choice, cheapest_order, wash_price }

pub const most_dab_percent = 20

// The list of dyes shows this number, so the limit goes by what she sees there.
pub fn whole_percent(share: F64) -> Int { (share * 100.0).round().to_int_clamped() }

pub type Obstacle = colors_the_lines | covers_too_much

// `share` is how much of the egg has this dye, from 0 to 1.
pub fn obstacle_to_dab(dye: Dye, line: Dye, share: F64) -> Obstacle? {
  claim (result is none) == (dye != line and whole_percent(share) <= 20)

  if dye == line { return :colors_the_lines }
  if whole_percent(share) > most_dab_percent { return :covers_too_much }
  none
}

// A dye that's dipped but could be dabbed, and how much of the egg it has.
pub data Patch { dye: Dye, share: F64 }

// A wash costs more than all of the dabs, and a dab more than the whole egg's area.
const dab_price = wash_price / 100
const area_price = dab_price / 10

// Which of `patches` to dab as well, for the fewest washes, then the fewest dabs, then the least of
// the egg. They run from light to dark, and there are none if no wash would be saved.
pub fn dabs_worth_adding(
  dyes: [Dye],
  preferred: [Dye],
  dabs: [Dye],
  patches: [Patch],
) -> List<Dye> {
  present = dyes.map(dye => Choice { dyeing: dyeing_of(dye, dabs) })
  added = patches.map(patch => Choice {
    dyeing: Dyeing { dye: patch.dye, is_dab: true },
    price: dab_price + (patch.share * F64(area_price)).to_int_clamped(),
  })

  order = cheapest_order(present + added, preferred)
  Dye.all.filter(dye => order.any(choice => choice.dyeing.dye == dye and choice.price > 0))
}
