// Keeps playback's picture and sound together. Each has reached some time in the take, in samples.
//
// The picture follows the sound, so sound that's ahead is never cut. But the picture goes on when
// there's no sound, and sound that's left behind has to start again from there.
import ./slips { sample_rate }

// The audio clock can move in long steps, so the picture may run this far ahead of it.
const most_lead = sample_rate / 10

// This is more than that lead, so only sound that has really stopped for a while is left behind.
const most_lag = sample_rate / 4

// Where the picture goes next. With no sound to go by, it moves on by the time that has passed.
pub fn next_picture(picture: Size, passed: Int, sound: Int?) -> Int {
  by_clock = picture + passed
  heard = sound else return by_clock
  max(picture, by_clock.clamp(heard, heard + most_lead))
}

pub fn is_left_behind(sound: Int, picture: Size) -> Bool { picture - sound >= most_lag }

test "the picture skips to the sound, waits for it, and never goes back" {
  expect next_picture(48_000, 800, 48_500) == 48_800
  expect next_picture(48_000, 800, 96_000) == 96_000
  expect next_picture(48_000, 24_000, 48_000) == 52_800
  expect next_picture(48_000, 800, 0) == 48_000
  expect next_picture(48_000, 24_000, none) == 72_000
}

test "sound is left behind by a quarter of a second, and never by a picture that's following it" {
  expect is_left_behind(36_000, 48_000) and not is_left_behind(36_001, 48_000)
  expect not is_left_behind(96_000, 48_000)
  expect not is_left_behind(48_000, next_picture(48_000, 480_000, 48_000))
}
