test "a stroke's cell goes by its speed in either direction, its distance and its pressure" {
  expect Cell.of(Stroke { velocity: -179, pressure: 10, distance: 34 })
    == Cell { pace: :slow, column: 0, row: 0 }
  expect Cell.of(Stroke { velocity: 180, pressure: 11, distance: 35 })
    == Cell { pace: :medium, column: 1, row: 1 }
  expect Cell.of(Stroke { velocity: -361, pressure: 100, distance: 94 })
    == Cell { pace: :fast, column: 6, row: 9 }
}

test "a cell shows its latest fault until it has sung" (cell: Cell) {
  var map = ToneMap {}
  map.mark(cell, :whistle)
  map.mark(cell, :crunch)
  expect map.marks.get(cell) == Tone.crunch and map.sung_count() == 0
  map.mark(cell, :clean)
  map.mark(cell, :whistle)
  expect map.has_sung(cell) and map.sung_count() == 1
  expect json.decode<ToneMap>(json.encode(map)) == map
}
