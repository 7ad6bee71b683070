import ../testing/samples { band_of, design_of }

// Each number under 1,600 gives a different egg.
fn egg(number: Int) -> Design {
  design_of([band_of(2 + number % 40, :plain), band_of(2 + number / 40, :plain)])
}

type Move = change(u8) | undo | redo | reload

test "a history agrees with a plain list of eggs" (moves: List<Move>) {
  var history = History { present: egg(0) }, eggs: List<Design> = [egg(0)], place = 0
  for move in moves[..min(moves.size, most_steps)] {
    match move {
      :change(number) => {
        history = history.leading_to(egg(number))
        if egg(number) != eggs[place] {
          eggs = eggs[..place + 1] + [egg(number)]
          place += 1
        }
      }
      :undo => {
        history = history.undone() else history
        place = max(place - 1, 0)
      }
      :redo => {
        history = history.redone() else history
        place = min(place + 1, eggs.size - 1)
      }
      :reload => history = json.decode<History>(json.encode(history))
    }

    expect history.earlier == eggs[..place] and history.later == eggs[place + 1..]
    expect history.present == eggs[place]
  }
}

test "only the last two hundred steps are kept" {
  var history = History { present: egg(0) }
  for number in 1..=250 { history = history.leading_to(egg(number)) }
  expect history.earlier == List.filled_by(200, at => egg(50 + at))
}
