// Bows a string of 120 Hz for a second, and counts the slips in the second after that.
fn slips_in_a_second(grip: F64, period: F64 = 400.0) -> Int {
  var string = Waveguide(400.0), slips = 0
  string.target = Contact { velocity: 0.2, grip, period }
  for sample in 0..96_000 {
    was_slipping = string.is_slipping()
    string.step()
    if sample >= 48_000 and string.is_slipping() and not was_slipping { slips += 1 }
  }

  slips
}

test "a moderate bow makes the string slip at its own frequency" {
  expect 119 <= slips_in_a_second(3.0) <= 120
  expect 159 <= slips_in_a_second(3.0, period: 300.0) <= 160
}

test "a light bow makes it slip more often, and a heavy one less" {
  expect slips_in_a_second(0.6) >= 238
  expect slips_in_a_second(15.0) < 90
}
