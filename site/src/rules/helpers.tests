import ./bow { Bow }
import ./moment { Direction }
import ./slips { Stretch }

// Has the string slip and then stick for each pair of times in turn.
pub fn play(edit stretch: Stretch, pattern: [(Int, Int)], times: Int = 1) {
  for _ in 0..times {
    for pair in pattern {
      (slipped, stuck) = pair
      for _ in 0..slipped { stretch.record(true) }
      for _ in 0..stuck { stretch.record(false) }
    }
  }
}

// A full stretch of a note whose vibration takes 400 samples.
pub fn repeating(pattern: [(Int, Int)]) -> Stretch {
  var stretch = Stretch(400)
  play(edit stretch, pattern, times: 40)
  stretch
}

// A bow that's going at 25 cm/s.
pub fn moving_bow(direction: Direction) -> Bow {
  var held = Bow()
  held.land()
  held.pull(if direction == :down { 20_000 } else { -20_000 })
  held.advance(20_000)
  held
}
