import ../rules/bow { Stroke }
import ../rules/hand { Finger, Hand }
import ../rules/notes { Note }
import ./cello { Cello, Gesture }

pub const open_d = Note { string: :d }
pub const good_stroke = Stroke { velocity: 250, pressure: 60, distance: 60 }

pub fn bowing(note: Note, stroke: Stroke) -> Gesture {
  var hand = Hand()
  hand.press(Finger { note, holder: :keyboard })
  Gesture { hand, stroke }
}

// Keeps up a gesture for so many hundredths of a second, and returns the sound.
pub fn sustain(edit cello: Cello, gesture: Gesture, hundredths: Int) -> ignorable List<F32> {
  var sound = List<F32>(), block = List.filled(480, F32(0.0))
  for _ in 0..hundredths {
    cello.play(gesture)
    cello.fill(edit block)
    sound.extend(block)
  }

  sound
}

// A cello that has been bowed from rest for 0.6 seconds.
pub fn bowed(note: Note, stroke: Stroke) -> Cello {
  var cello = Cello()
  sustain(edit cello, bowing(note, stroke), 60)
  cello
}
