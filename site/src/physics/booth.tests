import ../rules/helpers { moving_bow }
import ../rules/moment { Bowing }
import ../rules/notes { Note }
import ./cello { Performer }
import ./helpers as physics { bowing, good_stroke, open_d, sustain }

// Draws a down-bow for a tenth of a second.
fn draw(edit booth: Booth, note: Note, performer: Performer = :player) {
  var block = List.filled(480, F32(0.0))
  booth.play(Gesture { ..bowing(note, good_stroke), performer }, moving_bow(:down))
  for _ in 0..10 { booth.fill(edit block) }
}

test "the moments hold the very sound that a cello makes, once each" {
  var booth = Booth(), plain = Cello(), sound = List<F32>()
  for _ in 0..5 {
    draw(edit booth, open_d)
    sound.extend(booth.collect()?.sound else [])
    expect booth.collect() is none
  }

  expect sound == sustain(edit plain, bowing(open_d, good_stroke), 50)
}

test "a moment keeps the bowed string as it stood, whatever is played next" {
  g = Note { string: :g, stop: 2 }
  var booth = Booth(), plain = Cello()
  draw(edit booth, g)
  heard = booth.collect()
  draw(edit booth, g)
  sustain(edit plain, bowing(g, good_stroke), 10)
  expect heard?.string == plain.report().string
  expect booth.collect()?.string != heard?.string
}

test "a new note doesn't inherit the last one's verdict" {
  var booth = Booth()
  for _ in 0..5 { draw(edit booth, open_d) }
  expect booth.collect()?.tone == :clean
  e = Note { string: :d, stop: 2 }
  draw(edit booth, e)
  heard = booth.collect()
  expect heard?.bowing == Bowing { note: e, direction: :down } and heard?.tone is none
}

test "the teacher's playing makes no moment" {
  var booth = Booth()
  draw(edit booth, open_d, performer: :teacher)
  expect booth.collect() is none
}

test "sound that nobody collects doesn't pile up, or turn up later" {
  var booth = Booth(), block = List.filled(480, F32(0.0))
  draw(edit booth, open_d)
  for _ in 0..200 { booth.fill(edit block) }
  expect booth.sound.size == 24_000
  expect booth.collect() is none
}
