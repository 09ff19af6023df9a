test "the string sticks until it takes more than the static friction to hold it" {
  expect sliding_speed(1.59, 2.0, 0.0) == 0.0
  expect sliding_speed(1.61, 2.0, 0.0) > 0.9
  expect sliding_speed(-1.61, 2.0, 0.0) < -0.9
}

test "a string that's slipping goes on, unless it's pulled the other way" {
  // At 0.6 m/s the friction is 0.4, and 0.6 + 2.0 * 0.4 is 1.4.
  expect sliding_speed(1.42, 2.0, 1.0) > 0.6
  expect sliding_speed(1.4, 2.0, 1.0).is_near(0.6, 1e-9)
  expect sliding_speed(1.4, 2.0, -1.0) == 0.0
}

test "a bow with no weight leaves the string alone" {
  expect sliding_speed(0.25, 0.0, 0.0).is_near(0.25, 1e-12)
}
