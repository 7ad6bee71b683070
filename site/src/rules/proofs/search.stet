// Why the table of least costs gives the cheapest order.
part of search

spec fn are_moves_for(moves: [Move], choices: [Choice], preferred: [Dye]) -> Bool {
  moves.map(move => move.choice) == choices and every move in moves {
    every dye: Dye {
      holds(move.follows, dye) == is_placed_before(dye, move.choice.dyeing.dye, preferred)
    }
  }
}

spec fn is_placed_before(a: Dye, b: Dye, preferred: [Dye]) -> Bool {
  preferred.find(a) is some(first) and preferred.find(b) is some(second) and first < second
}

spec fn entry(least: [List<Int>], left: DyeSet, bare: Dye) -> Int {
  least.get(left)?.get(Int(bare)) else 0
}

spec fn cost_of(move: Move, left: DyeSet, bare: Dye, least: [List<Int>]) -> Int {
  dyeing = move.choice.dyeing
  wash = if dyeing.can_go_on(bare) { 0 } else { wash_price }
  wash + move.choice.price + entry(least, without(left, dyeing.dye), dyeing.leaves(bare))
}

// `cost` is that of the best move that's ready.
spec fn is_best(cost: Int, moves: [Move], left: DyeSet, bare: Dye, least: [List<Int>]) -> Bool {
  (every move in moves {
    if move.is_ready(left) { cost <= cost_of(move, left, bare, least) }
  })
    and any move in moves {
      move.is_ready(left) and cost == cost_of(move, left, bare, least)
    }
}

spec fn is_row(row: [Int], moves: [Move], left: DyeSet, least: [List<Int>]) -> Bool {
  row.size == 12 and every bare: Dye {
    if left == 0 { row[Int(bare)] == 0 } else { is_best(row[Int(bare)], moves, left, bare, least) }
  }
}

spec fn is_table(least: [List<Int>], moves: [Move], all: DyeSet) -> Bool {
  every left: DyeSet {
    if left < least.size and is_within(left, all) { is_row(least[left], moves, left, least) }
  }
}

// A row depends only on the rows above it.
proof fn table_grows(least: [List<Int>], row: List<Int>, moves: [Move], all: DyeSet, left: DyeSet) {
  require least.size == left and is_table(least, moves, all)
  require if is_within(left, all) { is_row(row, moves, left, least) }
  claim is_table(least + [row], moves, all)
}

// Each choice is ready when its turn comes, and they use up the dyes.
spec fn is_route(order: [Choice], moves: [Move], left: DyeSet) -> Bool {
  first = order.first() else return left == 0
  (any move in moves { move.choice == first and move.is_ready(left) })
    and is_route(order[1..], moves, without(left, first.dyeing.dye))
}

proof fn none_is_cheaper(
  order: [Choice],
  moves: [Move],
  least: [List<Int>],
  all: DyeSet,
  left: DyeSet,
  bare: Dye,
) {
  require least.size == all + 1 and is_table(least, moves, all) and is_within(left, all)
  require is_route(order, moves, left)
  claim entry(least, left, bare) <= price_of(order, bare)

  if order.first() is some(first) {
    none_is_cheaper(
      order[1..],
      moves,
      least,
      all,
      without(left, first.dyeing.dye),
      first.dyeing.leaves(bare),
    )
  }
}

spec fn is_order_for(order: [Choice], choices: [Choice], preferred: [Dye], left: DyeSet) -> Bool {
  (every choice in order { choices.has(choice) })
    and has_no_repeats(dyes_of(order))
    and (every dye: Dye { dyes_of(order).has(dye) == holds(left, dye) })
    and keeps_order(dyes_of(order), preferred)
}

proof fn allowed_is_route(
  order: [Choice],
  choices: [Choice],
  preferred: [Dye],
  moves: [Move],
  left: DyeSet,
) {
  require are_moves_for(moves, choices, preferred) and is_order_for(order, choices, preferred, left)
  claim is_route(order, moves, left)

  if order.first() is some(first) {
    allowed_is_route(order[1..], choices, preferred, moves, without(left, first.dyeing.dye))
  }
}

proof fn route_is_allowed(
  order: [Choice],
  choices: [Choice],
  preferred: [Dye],
  moves: [Move],
  left: DyeSet,
) {
  require are_moves_for(moves, choices, preferred) and is_route(order, moves, left)
  claim is_order_for(order, choices, preferred, left)

  if order.first() is some(first) {
    (dye, rest) = (first.dyeing.dye, dyes_of(order[1..]))
    route_is_allowed(order[1..], choices, preferred, moves, without(left, dye))
    prove dyes_of(order) == [dye] + rest
    prove holds(left, dye) and choices.has(first)
    prove every other in rest { holds(left, other) and other != dye }
    prove every other in rest { not is_placed_before(other, dye, preferred) }
  }
}
