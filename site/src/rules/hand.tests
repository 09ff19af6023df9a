fn key(string: CelloString, stop: Stop) -> Finger {
  Finger { note: Note { string, stop }, holder: :keyboard }
}

test "the highest finger sets the note, whichever came down first" {
  var hand = Hand()
  hand.press(key(:d, 5))
  hand.press(key(:d, 2))
  expect hand.note().name() == "G3"
  hand.lift(key(:d, 5))
  expect hand.note().name() == "E3"
  hand.lift(key(:d, 2))
  expect hand.note().name() == "D3"
}

test "the bow goes to the newest finger's string, and comes back when that lifts" {
  var hand = Hand()
  hand.press(key(:g, 5))
  hand.press(key(:a, 2))
  expect hand.note().name() == "B3"
  hand.lift(key(:a, 2))
  expect hand.note().name() == "C3"
}

test "a note that's held in two ways lasts until both let go" {
  var hand = Hand()
  hand.press(Finger { note: Note { string: :d, stop: 2 }, holder: :pin })
  hand.press(key(:d, 2))
  hand.lift(key(:d, 2))
  expect hand.note().name() == "E3"
}
