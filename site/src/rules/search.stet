// Finds the best order for some dyes. Eleven dyes have 40 million orders, but what the rest of an
// order costs depends only on the dyes that are left and the bare shell's color. So this tabulates
// that.
import ./covering { Dyeing }
import ./dye { Dye }

// One way to put on a dye, and what that costs besides any wash.
pub data Choice { dyeing: Dyeing, price: Int = 0 }

pub const wash_price = 1_000_000_000_000

// There's a bit for each dye.
type DyeSet = u16

fn only(dye: Dye) -> DyeSet { u16(1) << Int(dye) }

fn holds(set: DyeSet, dye: Dye) -> Bool { (set & only(dye)) != 0 }

fn without(set: DyeSet, dye: Dye) -> DyeSet { set & ~only(dye) }

fn set_of(dyes: [Dye]) -> DyeSet {
  var set: DyeSet = 0
  for dye in dyes { set |= only(dye) }
  set
}

// `follows` has the dyes that she has placed before this one.
data Move { choice: Choice, follows: DyeSet }

fn Move.is_ready(self, left: DyeSet) -> Bool { holds(left, @choice.dyeing.dye) and (left & @follows) == 0 }

// What it costs to make this move and then do the best with the rest.
fn Move.cost(self, left: DyeSet, bare: Dye, least: [List<Int>]) -> Int {
  dyeing = @choice.dyeing
  wash = if dyeing.can_go_on(bare) { 0 } else { wash_price }
  wash + @choice.price + least[without(left, dyeing.dye)][Int(dyeing.leaves(bare))]
}

// The least that it costs to finish, for each set of dyes that's left and each bare color.
fn least_costs(moves: [Move], all: DyeSet) -> List<List<Int>> {
  var least: List<List<Int>> = [List.filled(Dye.all.size, 0)]
  for left in 1..=all {
    if (left & ~all) != 0 {
      least.push([])
      continue
    }

    ready = moves.filter(move => move.is_ready(left))
    least.push(Dye.all.map(bare => best_of(ready, left, bare, least).cost(left, bare, least)))
  }

  least
}

fn best_of(ready: [Move], left: DyeSet, bare: Dye, least: [List<Int>]) -> Move {
  ready.min_by(move => move.cost(left, bare, least)) else panic("one of her dyes comes first")
}

// The cheapest order that keeps hers, with one of `choices` for each of their dyes. A tie goes to
// the choice that's listed first.
pub fn cheapest_order(choices: [Choice], preferred: [Dye]) -> List<Choice> {
  moves = choices.map(choice => {
    Move { choice, follows: set_of(preferred[..preferred.find(choice.dyeing.dye) else 0]) }
  })

  var left = set_of(choices.map(it => it.dyeing.dye)), bare = Dye.white, order = List<Choice>()
  least = least_costs(moves, left)
  while left != 0 {
    next = best_of(moves.filter(move => move.is_ready(left)), left, bare, least).choice
    order.push(next)
    left = without(left, next.dyeing.dye)
    bare = next.dyeing.leaves(bare)
  }

  order
}
