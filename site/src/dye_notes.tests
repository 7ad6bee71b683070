fn cleanings_of(counts: (Int, Int)) -> Cleanings {
  Cleanings { washes: counts.0, rinses: counts.1 }
}

fn saving(before: (Int, Int), after: (Int, Int)) -> Text {
  saving_named(cleanings_of(before), cleanings_of(after))
}

test saving {
  (3, 0), (1, 0) => "save 2 washes"
  (1, 1), (1, 0) => "save 1 rinse"
  (1, 2), (0, 0) => "save 1 wash and 2 rinses"
  (2, 0), (0, 1) => "save 2 washes, but add 1 rinse"
  (0, 2), (1, 0) => "save 2 rinses, but add 1 wash"
}

fn note_on(hers: (Int, Int), pages: (Int, Int)) -> Text {
  order_note(cleanings_of(hers), cleanings_of(pages))
}

test note_on {
  (1, 0), (0, 0) => "This egg needs 1 wash in your order, and no wash in the page's."
  (1, 1), (0, 0) => "This egg needs 1 wash and 1 rinse in your order, and none in the page's."
  (2, 0), (0, 1) => "This egg needs 2 washes in your order, and 1 rinse in the page's."
  (1, 0), (0, 1) => "This order needs 1 wash, and reordering alone wouldn't save a step."
}
