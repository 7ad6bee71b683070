import ./marks { at }

test "a triangle widens by a row at a time" {
  spans = inside([at(0.0, 0.0), at(2.0, 2.0), at(-2.0, 2.0), at(0.0, 0.0)])
  expect spans == [Span { row: 0, left: -0.5, right: 0.5 }, Span { row: 1, left: -1.5, right: 1.5 }]
}

test "a notch splits a row in two" {
  spans =
    inside([at(0.0, 0.0), at(2.0, 1.0), at(4.0, 0.0), at(4.0, 2.0), at(0.0, 2.0), at(0.0, 0.0)])
  expect spans.map(it => (it.row, it.left, it.right))
    == [(0, 0.0, 1.0), (0, 3.0, 4.0), (1, 0.0, 4.0)]
}

type Place = Int where -20 <= it <= 20

test "a stroke's spans end just one radius from its path" (x: Place, y: Place) {
  (from, to) = (at(0.0, 0.0), at(F64(x), F64(y)))
  path = List.filled_by(201, step => from.toward(to, F64(step) / 200.0))
  for span in along([from, to], 3.0, _ => 0.0) {
    expect span.left < span.right
    for edge in [at(span.left, F64(span.row) + 0.5), at(span.right, F64(span.row) + 0.5)] {
      expect path.all(point => point.distance_to(edge) > 2.99)
      expect path.any(point => point.distance_to(edge) < 3.01)
    }
  }
}
