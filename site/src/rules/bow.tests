// Moves the hand steadily, at so many millimeters a second, in frames of 10 ms.
fn draw(edit bow: Bow, velocity: Int, frames: Int) {
  for _ in 0..frames {
    bow.pull(velocity * 10)
    bow.advance(10_000)
  }
}

test "the bow takes up the hand's speed" {
  var bow = Bow()
  bow.land()
  draw(edit bow, -200, 100)
  expect bow.stroke() == Stroke { velocity: -200, pressure: 60, distance: 60 }
  expect not bow.has_run_out()
}

test "the bow runs out at either end, and plays again as soon as the hand turns back" {
  velocity = each(200, -200)
  var bow = Bow()
  bow.land()
  draw(edit bow, velocity, 300)
  expect bow.has_run_out() and bow.stroke() is none
  draw(edit bow, -velocity, 2)
  expect not bow.has_run_out() and bow.stroke() is not none
}

test "a bow that's resting or lifted makes no stroke, and hasn't run out" {
  var bow = Bow()
  bow.land()
  expect bow.stroke() is none and not bow.has_run_out()
  draw(edit bow, 200, 10)
  bow.carry_to(hair_length + 1)
  expect bow.stroke() is none and not bow.has_run_out()
}

test "a bow that's flicked toward an end doesn't run out until it gets there" {
  var bow = Bow()
  bow.land()
  bow.pull(each(hair_length, -hair_length))
  expect not bow.has_run_out() and bow.hair_left() == 300_000
  draw(edit bow, 0, 50)
  expect bow.has_run_out()
}
