import ../physics/waveguide { Waveguide }
import ./bow { Bow }
import ./hand { Finger, Hand }
import ./moment { Direction, Moment, Pose }
import ./notes { Note, Stop }
import ./slips { Stretch }
import ./takes { Recorder }
import ./tone { Tone }

// Has the string slip and then stick for each pair of times in turn.
pub fn play(edit stretch: Stretch, pattern: [(Int, Int)], times: Int = 1) {
  for _ in 0..times {
    for pair in pattern {
      (slipped, stuck) = pair
      for _ in 0..slipped { stretch.record(true) }
      for _ in 0..stuck { stretch.record(false) }
    }
  }
}

// A full stretch of a note whose vibration takes 400 samples.
pub fn repeating(pattern: [(Int, Int)]) -> Stretch {
  var stretch = Stretch(400)
  play(edit stretch, pattern, times: 40)
  stretch
}

// A bow that's going at 25 cm/s.
pub fn moving_bow(direction: Direction) -> Bow {
  var held = Bow()
  held.land()
  held.pull(if direction == :down { 20_000 } else { -20_000 })
  held.advance(20_000)
  held
}

fn moment_of(held: Bow, stop: Stop, stretch: Stretch, milliseconds: Int) -> Moment {
  var fingers = Hand()
  fingers.press(Finger { note: Note { string: :d, stop }, holder: :keyboard })
  pose = Pose { hand: fingers, bow: held, has_vibrato: false }
  Moment(pose, Waveguide(400.0), stretch, List.filled(48 * milliseconds, F32(0.0)))
}

// These are in the order of the tones.
const stretches: List<Stretch> = [
  repeating([(40, 360)]),
  repeating([(40, 160)]),
  repeating([(40, 900)]),
]

// A stroke on the D string, whose slips give this verdict.
pub fn played(
  verdict: Tone?,
  milliseconds: Int,
  stop: Stop = 0,
  direction: Direction = :down,
) -> Moment {
  stretch = if verdict is some(heard) { stretches[Int(heard)] } else { Stretch(400) }
  moment_of(moving_bow(direction), stop, stretch, milliseconds)
}

pub fn rest(milliseconds: Int, held: Bow = Bow()) -> Moment {
  moment_of(held, 0, Stretch(400), milliseconds)
}

pub fn recording(moments: [Moment]) -> Recorder {
  var recorder = Recorder()
  for latest in moments { recorder.add(latest) }
  recorder
}
