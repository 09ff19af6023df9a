import ./helpers { bowed, good_stroke, open_d }

// Follows a D for so many twentieths of a second, and returns the tone and time that then show.
fn watch(edit camera: Camera, tone: Tone?, frames: Int, from: Size) -> (Tone?, Size?) {
  string = bowed(open_d, good_stroke).bowed_string()
  for frame in 0..frames {
    camera.follow(Subject { performer: :player, note: open_d, tone }, string, from + frame, 50_000)
  }

  (camera.shot.subject?.tone, camera.shot.time)
}

test "a verdict cuts in after a quarter of a second, and is filmed again when its film ends" {
  var camera = Camera(Shot { film: Film(bowed(open_d, good_stroke).bowed_string()) })
  expect watch(edit camera, :clean, 5, from: 0) == (none, none)
  expect watch(edit camera, :clean, 30, from: 5) == (:clean, 5)
  expect watch(edit camera, :clean, 30, from: 35).1 is some(45 | 46)
}

test "neither a brief scrape nor a long wait for a verdict replaces a film" {
  var camera = Camera(Shot { film: Film(bowed(open_d, good_stroke).bowed_string()) })
  _ = watch(edit camera, :clean, 6, from: 0)
  for (tone, frames) in [(some(Tone.crunch), 5), (none, 1), (some(Tone.crunch), 5), (none, 60)] {
    expect watch(edit camera, tone, frames, from: 100) == (:clean, 5)
  }
}
