// Finds the best order for some dyes. Eleven dyes have 40 million orders, but what the rest of an
// order costs depends only on the dyes that are left and the bare shell's color. So this tabulates
// that.
import ./covering { Dyeing }
import ./dye { Dye }
import ./dye_set { DyeSet, are_apart, holds, is_within, set_of, without }
import ./order { has_no_repeats, keeps_order }

part proofs/search

// One way to put on a dye, and what that costs besides any wash.
pub data Choice { dyeing: Dyeing, price: Int = 0 }

pub const wash_price = 1_000_000_000_000

pub spec fn dyes_of(order: [Choice]) -> [Dye] { order.map(choice => choice.dyeing.dye) }

// It has one of `choices` for each of their dyes, and keeps her order.
pub spec fn is_allowed(order: [Choice], choices: [Choice], preferred: [Dye]) -> Bool {
  (every choice in order { choices.has(choice) })
    and has_no_repeats(dyes_of(order))
    and (every dye: Dye { dyes_of(order).has(dye) == dyes_of(choices).has(dye) })
    and keeps_order(dyes_of(order), preferred)
}

pub spec fn price_of(order: [Choice], bare: Dye) -> Int {
  first = order.first() else return 0
  wash = if first.dyeing.can_go_on(bare) { 0 } else { wash_price }
  wash + first.price + price_of(order[1..], first.dyeing.leaves(bare))
}

// A tie goes to the choice that's listed first.
pub fn cheapest_order(choices: [Choice], preferred: [Dye]) -> List<Choice> {
  claim is_allowed(result, choices, preferred)
  claim every other: List<Choice> {
    if is_allowed(other, choices, preferred) { price_of(result, :white) <= price_of(other, :white) }
  }

  moves = moves_for(choices, preferred)
  all = set_of(choices.map(choice => choice.dyeing.dye))
  least = least_costs(moves, all)
  order = read_order(moves, least, all, all, :white)
  prove every other: List<Choice> {
    if is_allowed(other, choices, preferred) {
      entry(least, all, :white) <= price_of(other, :white)
    }
  } by {
    if is_allowed(other, choices, preferred) {
      allowed_is_route(other, choices, preferred, moves, all)
      none_is_cheaper(other, moves, least, all, all, :white)
    }
  }

  proof route_is_allowed(order, choices, preferred, moves, all)
  order
}

// `follows` has the dyes that she has placed before this one.
data Move { choice: Choice, follows: DyeSet }

fn moves_for(choices: [Choice], preferred: [Dye]) -> List<Move> {
  claim are_moves_for(result, choices, preferred)

  choices.map(choice => {
    Move { choice, follows: set_of(preferred[..preferred.find(choice.dyeing.dye) else 0]) }
  })
}

fn Move.is_ready(self, left: DyeSet) -> Bool {
  holds(left, @choice.dyeing.dye) and are_apart(left, @follows)
}

// What it costs to make this move and then do the best with the rest.
fn Move.cost(self, left: DyeSet, bare: Dye, least: [List<Int>]) -> Int {
  claim result == cost_of(self, left, bare, least)

  dyeing = @choice.dyeing
  wash = if dyeing.can_go_on(bare) { 0 } else { wash_price }
  wash + @choice.price + least[without(left, dyeing.dye)][Int(dyeing.leaves(bare))]
}

fn best_of(ready: [Move], left: DyeSet, bare: Dye, least: [List<Int>]) -> Move {
  claim ready.has(result)
  claim every move in ready {
    cost_of(result, left, bare, least) <= cost_of(move, left, bare, least)
  }

  ready.min_by(move => move.cost(left, bare, least)) else panic("one of her dyes comes first")
}

// The least that it costs to finish, for each set of dyes that's left and each bare color.
fn least_costs(moves: [Move], all: DyeSet) -> List<List<Int>> {
  claim result.size == all + 1 and is_table(result, moves, all)

  var least: List<List<Int>> = [List.filled(Dye.all.size, 0)]
  for left in 1..=all {
    // Each row so far has the cost of its best move, given the rows above it.
    invariant least.size == left and is_table(least, moves, all)

    row = if is_within(left, all) { row_for(moves, left, least) } else { [] }
    proof table_grows(least, row, moves, all, left)
    least.push(row)
  }

  least
}

fn row_for(moves: [Move], left: DyeSet, least: [List<Int>]) -> List<Int> {
  proved require left != 0
  claim is_row(result, moves, left, least)

  ready = moves.filter(move => move.is_ready(left))
  Dye.all.map(bare => best_of(ready, left, bare, least).cost(left, bare, least))
}

fn read_order(
  moves: [Move],
  least: [List<Int>],
  all: DyeSet,
  left: DyeSet,
  bare: Dye,
) -> List<Choice> {
  proved require least.size == all + 1 and is_table(least, moves, all) and is_within(left, all)
  claim is_route(result, moves, left)
  claim price_of(result, bare) <= entry(least, left, bare)

  if left == 0 { return [] }
  next = best_of(moves.filter(move => move.is_ready(left)), left, bare, least).choice
  [next] + read_order(moves, least, all, without(left, next.dyeing.dye), next.dyeing.leaves(bare))
}
