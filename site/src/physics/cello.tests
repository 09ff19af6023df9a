import ../rules/bow { Bow }
import ../rules/notes { highest_stop }
import ../rules/tone { Advice, advise, judge }
import ./helpers { bowed, bowing, good_stroke, open_d, sustain }

test "every note sings under a moderate bow, within 10 cents of its pitch" {
  for string in CelloString.all {
    for stop in 0..=highest_stop {
      note = Note { string, stop }
      stretch = bowed(note, good_stroke).stretch
      hertz = F64(stretch.finished.size * sample_rate) / F64(stretch.finished_length)
      expect judge(stretch) == :clean
      expect (1200.0 * (hertz / note.hertz()).log2()).abs() < 10.0
    }
  }
}

test "pressure, speed and distance can each spoil the tone alone" {
  expect judge(bowed(open_d, Stroke { ..good_stroke, pressure: 10 }).stretch) == :whistle
  expect judge(bowed(open_d, Stroke { ..good_stroke, pressure: 90 }).stretch) == :crunch
  expect judge(bowed(open_d, Stroke { ..good_stroke, velocity: 1000 }).stretch) == :whistle
  expect judge(bowed(open_d, Stroke { ..good_stroke, velocity: 90 }).stretch) == :crunch
  expect judge(bowed(open_d, Stroke { ..good_stroke, distance: 25 }).stretch) == :whistle
}

test "following the advice leads to a clean tone, from the lightest bow or the heaviest" {
  note = Note { string: each(CelloString.c, :a), stop: each(0, 5) }
  var stroke = Stroke { velocity: each(-150, 450), pressure: each(5, 100), distance: each(35, 80) }
  var cello = bowed(note, stroke)
  for _ in 0..20 {
    match advise(cello.stretch) {
      some(:press_more) => stroke.pressure += 5
      some(:press_less) => stroke.pressure -= 5
      none => if judge(cello.stretch) == :clean { break }
    }

    sustain(edit cello, bowing(note, stroke), 30)
  }

  expect judge(cello.stretch) == :clean
}

data Bowing {
  note: Note,
  decimeters_a_second: Int where 1 <= it <= 6,
  tenths_of_pressure: Int where 1 <= it <= 10,
  centimeters_from_bridge: Int where 3 <= it <= 9,
  follows_a_turn: Bool,
}

// The advice at each hundredth of a second of a steady down-bow, as the bow gathers speed.
fn advice_during(way: Bowing) -> List<Advice?> {
  var cello = Cello(), held = Bow(), advice = List<Advice?>()
  (held.pressure, held.distance) = (10 * way.tenths_of_pressure, 10 * way.centimeters_from_bridge)
  held.carry_to(200_000)
  held.land()
  for frame in (if way.follows_a_turn { -30 } else { 0 })..60 {
    held.pull(way.decimeters_a_second * (if frame < 0 { -1_000 } else { 1_000 }))
    held.advance(10_000)
    sustain(edit cello, Gesture { ..bowing(way.note, good_stroke), stroke: held.stroke() }, 1)
    if held.velocity > 0 { advice.push(advise(cello.stretch)) }
  }

  advice
}

test "a steady stroke that's too light is never told to press less" (way: Bowing) {
  advice = advice_during(way)
  if advice[30..].all(given => given == Advice.press_more) {
    expect not advice.has(Advice.press_less)
  }
}

test "a light flick that follows a crunch is told to press more" {
  open_a = Note { string: :a }
  var cello = bowed(open_a, Stroke { velocity: 30, pressure: 100, distance: 25 })
  expect advise(cello.stretch) == :press_less
  sustain(edit cello, bowing(open_a, Stroke { velocity: 1200, pressure: 5, distance: 25 }), 45)
  expect advise(cello.stretch) == :press_more
}

test "a new note, a change of direction or a stop has to be judged afresh" {
  var cello = bowed(open_d, good_stroke)
  cello.play(
    each(
      bowing(Note { string: :d, stop: 2 }, good_stroke),
      bowing(Note { string: :g, stop: 7 }, good_stroke),
      bowing(open_d, Stroke { ..good_stroke, velocity: -250 }),
      Gesture {},
    )
  )
  expect judge(cello.stretch) is none
}

test "each note is timed against its own vibration, and vibrato stays well inside the leeway" {
  periods = [
    [734, 693, 654, 617, 582, 550, 519, 490],
    [490, 462, 436, 412, 389, 367, 346, 327],
    [327, 309, 291, 275, 259, 245, 231, 218],
    [218, 206, 194, 183, 173, 163, 154, 146],
  ]

  var cello = Cello()
  for string in CelloString.all {
    for stop in 0..=highest_stop {
      (note, period) = (Note { string, stop }, periods[Int(string)][stop])
      cello.play(Gesture { ..bowing(note, good_stroke), has_vibrato: true })
      expect cello.stretch.period == period
      for age in 0..2 * sample_rate by 480 {
        cello.note_age = age
        expect (cello.period_with_vibrato(note) / F64(period)).is_near(1.0, 1.0 / 64.0)
      }
    }
  }
}

type Change = finger | cross | turn | stop_or_start | lean | carry_on
type Changes = List<Change> where it.size <= 7

// Whether the string was slipping at each sample that the stretch holds.
fn samples_of(stretch: Stretch) -> List<Bool> {
  cycles = stretch.finished + [stretch.current]
  cycles.flat_map(cycle => List.filled(cycle.slipped, true) + List.filled(cycle.stuck, false))
}

test "the count holds just what the bowed string has done on this note and stroke" (
  changes: Changes,
) {
  var cello = Cello(), block = [F32(0.0)], seen = List<Bool>()
  var note = open_d, stroke = good_stroke, is_bowing = true
  for change in changes {
    match change {
      :finger => note.stop = (note.stop + 3) % 8
      :cross => note.string = CelloString.all[(Int(note.string) + 1) % 4]
      :turn => stroke.velocity = -stroke.velocity
      :stop_or_start => is_bowing = not is_bowing
      :lean => stroke.pressure = 80 - stroke.pressure
      :carry_on => {}
    }

    if change is not :lean | :carry_on { seen.clear() }
    cello.play(Gesture { ..bowing(note, stroke), stroke: if is_bowing { stroke } else { none } })
    for _ in 0..1_000 {
      cello.fill(edit block)
      if is_bowing {
        seen.push(cello.voices[Int(note.string)].string.is_slipping())
      }
    }

    expect samples_of(cello.stretch) == seen
  }
}

test "vibrato bends a fingered note and leaves it clean" {
  var cello = Cello()
  gesture = Gesture { ..bowing(Note { string: :c, stop: 2 }, good_stroke), has_vibrato: true }
  sustain(edit cello, gesture, 100)
  lengths = cello.stretch.finished.map(cycle => cycle.length()).sorted()
  expect lengths[lengths.size - 1] - lengths[0] >= 7
  expect judge(cello.stretch) == :clean
}

fn swing(sound: [F32]) -> F32 { (sound.max() else 0.0) - (sound.min() else 0.0) }

test "the string rings on after the bow leaves, and then dies away" {
  var cello = bowed(open_d, good_stroke)
  expect swing(sustain(edit cello, Gesture {}, 20)[9_000..]) > 0.5
  sustain(edit cello, Gesture {}, 400)
  expect swing(sustain(edit cello, Gesture {}, 10)) < 0.001
}

test "the bow comes off by itself if the page goes quiet" {
  var cello = bowed(open_d, good_stroke), block = List.filled(480, F32(0.0))
  for _ in 0..500 { cello.fill(edit block) }
  expect judge(cello.stretch) is none and swing(block) < 0.001
}

test "no bowing, however wild, makes the strings blow up" (moves: List<(Note, Stroke)>) {
  var cello = Cello()
  for move in moves {
    expect sustain(edit cello, bowing(move.0, move.1), 2).all(sample => sample.abs() < 100.0)
  }
}
