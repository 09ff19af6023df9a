// The four strings, with a count of the slips on the one that's bowed. This runs on the audio
// thread, so the slips that are judged are the very ones that are heard.
import math { tau }

import ../rules/attempt { Playing }
import ../rules/bow { Distance, Stroke }
import ../rules/hand { Hand }
import ../rules/notes { CelloString, Note }
import ../rules/slips { Stretch, sample_rate }
import ../rules/tone { Tone, judge }
import ./waveguide { Contact, Waveguide }

// From the nut to the bridge, in millimeters.
const string_length = 690.0

// The bow's grip grows by the same factor with each step of pressure, as the ear hears it.
const least_grip = 0.3
const most_grip = 16.0

// Like a player's arm, the bow eases off under this many meters a second. Otherwise every change of
// direction would grate.
const full_weight_speed = 0.09

const vibrato_hertz = 5.5
const vibrato_depth = 0.008
const vibrato_fade_in_seconds = 0.5

// If the page stops sending gestures, as a hidden tab does, the bow mustn't play on forever.
const gesture_life = sample_rate / 3

// A string is silent by this long after it was bowed, and needn't be worked out any more.
const ringing_time = 7 * sample_rate

pub type Performer = player | teacher

pub data Gesture {
  performer: Performer = :player,
  hand: Hand = Hand(),
  stroke: Stroke? = none,
  has_vibrato: Bool = false,
}

// A report can arrive after the bow has changed hands, so it says whose slips it holds.
pub data Report {
  performer: Performer,
  note: Note,
  string: Waveguide,
  stretch: Stretch,
  count_number: Int,
  samples_played: Int,
}

// The tone, if it's the player's doing.
pub fn Report.own_tone(self) -> Tone? {
  claim result == (if @performer == :teacher { none } else { judge(@stretch) })

  if @performer != :player { return none }
  judge(@stretch)
}

// What a lesson is told about a tone that was judged from this report.
pub fn Report.playing(self, tone: Tone, distance: Distance) -> Playing {
  Playing { note: @note, tone, distance, count_number: @count_number }
}

type Voice { string: Waveguide, samples_to_ring: Int = 0 }

pub type Cello {
  voices: List<Voice>,
  pub readonly gesture: Gesture,
  gesture_age: Int = 0,
  note_age: Int = 0,
  samples_played: Int = 0,
  pub readonly stretch: Stretch,
  // How many times the count has started again.
  count_number: Int = 0,
}
  claim @voices.size == CelloString.all.size
  claim is_timed_for(@stretch, @gesture.hand.note())
  // A string that's only ringing on gets no verdict.
  claim if @gesture.stroke is none { @stretch.is_empty() }

pub fn Cello.new() -> Cello {
  voices = CelloString.all.map(string => Voice { string: Waveguide(period_of(Note { string })) })
  gesture = Gesture {}
  Cello { voices, stretch: empty_stretch(gesture.hand.note()), gesture }
}

fn period_of(note: Note) -> F64 { F64(sample_rate) / note.hertz() }

fn empty_stretch(note: Note) -> Stretch {
  Stretch(period_of(note).round().to_int() else panic("a note's period is finite"))
}

fn Gesture.direction(self) -> Int {
  stroke = @stroke else return 0
  if stroke.velocity > 0 { 1 } else { -1 }
}

pub fn Cello.play(edit self, gesture: Gesture) {
  claim @gesture == gesture

  // A new note, a stop, a turn or a change of hands starts the count again, and nothing else does.
  claim if carries_on(old @gesture, gesture) {
    @stretch == old @stretch and @count_number == old @count_number
  } else {
    @stretch.is_empty() and @count_number == old @count_number + 1
  }

  note = gesture.hand.note()
  is_new_note = note != @gesture.hand.note()
  if is_new_note { @note_age = 0 }

  // Slips from another note or another stroke say nothing about this one.
  is_new_stroke =
    gesture.direction() != @gesture.direction() or gesture.performer != @gesture.performer
  if is_new_note or is_new_stroke {
    @stretch = empty_stretch(note)
    @count_number += 1
  }

  @gesture = gesture
  @gesture_age = 0
}

// Writes the force that the strings put on the bridge.
pub fn Cello.fill(edit self, edit block: [F32]) {
  // Only samples that are played are counted, so a fresh count needs 0.15 seconds of sound.
  claim @stretch.sample_count() <= old @stretch.sample_count() + block.size
  claim @gesture == old @gesture or @gesture == Gesture { ..old @gesture, stroke: none }
  claim every string: CelloString { obeys(@voices[Int(string)].string.target, @gesture, string) }

  if @gesture_age > gesture_life { @play(Gesture { ..@gesture, stroke: none }) }
  block.fill(0.0)
  spec (gesture, counted) = (@gesture, @stretch.sample_count())
  for done, string in CelloString.all {
    invariant @gesture == gesture
    invariant @stretch.sample_count()
      <= counted + (if Int(gesture.hand.bowed_string) < done { block.size } else { 0 })
    invariant every other: CelloString {
      if Int(other) < done { obeys(@voices[Int(other)].string.target, gesture, other) }
    }

    @set_contact(string)
    @add_sound(string, edit block)
  }

  @gesture_age += block.size
  @note_age += block.size
  @samples_played += block.size
}

pub fn Cello.report(self) -> Report {
  claim result.note == @gesture.hand.note() and result.stretch == @stretch
  claim is_timed_for(result.stretch, result.note)
  claim result.performer == @gesture.performer and result.count_number == @count_number

  Report {
    performer: @gesture.performer,
    note: @gesture.hand.note(),
    string: @bowed_string(),
    stretch: @stretch,
    count_number: @count_number,
    samples_played: @samples_played,
  }
}

pub fn Cello.bowed_string(self) -> Waveguide {
  claim identical(result, @voices[Int(@gesture.hand.note().string)].string)

  @voices[Int(@gesture.hand.bowed_string)].string
}

fn Cello.stroke_on(self, string: CelloString) -> Stroke? {
  if string == @gesture.hand.bowed_string { @gesture.stroke } else { none }
}

fn Cello.set_contact(edit self, string: CelloString) {
  period = @period_with_vibrato(Note { string, stop: @gesture.hand.stop_on(string) })
  bowing = @stroke_on(string)
  edit voice = @voices[Int(string)]
  edit target = voice.string.target
  target.period = period
  target.is_muted = string != @gesture.hand.bowed_string
  (target.velocity, target.grip) = (0.0, 0.0)
  if bowing is some(stroke) {
    target.velocity = F64(stroke.velocity) / 1000.0
    target.grip = grip_of(stroke.pressure) * min(1.0, target.velocity.abs() / full_weight_speed)
    target.place = F64(stroke.distance) / string_length
    voice.samples_to_ring = ringing_time
  }
}

fn grip_of(pressure: Int) -> F64 {
  least_grip * (most_grip / least_grip).pow(F64(pressure) / 100.0)
}

// An open string has no finger on it to rock.
fn Cello.period_with_vibrato(self, note: Note) -> F64 {
  if note.stop == 0 or not @gesture.has_vibrato { return period_of(note) }
  seconds = F64(@note_age) / F64(sample_rate)
  depth = vibrato_depth * min(1.0, seconds / vibrato_fade_in_seconds)
  period_of(note) * (1.0 + depth * (tau * (vibrato_hertz * seconds).floor_mod(1.0)).sin())
}

fn Cello.add_sound(edit self, string: CelloString, edit block: [F32]) {
  // No other string's slips get into the count.
  claim if string != @gesture.hand.bowed_string { @stretch == old @stretch }
  claim @stretch.sample_count() <= old @stretch.sample_count() + block.size
  claim every i in 0..@voices.size {
    identical(@voices[i].string.target, (old @voices)[i].string.target)
  }

  is_bowed = @stroke_on(string) is not none
  edit voice = @voices[Int(string)]
  if voice.samples_to_ring <= 0 { return }
  voice.samples_to_ring -= block.size
  for done, edit sample in block {
    invariant @stretch.sample_count() <= old @stretch.sample_count() + done

    voice.string.step()
    sample += F32(voice.string.force_on_bridge())
    if is_bowed { @stretch.record(voice.string.is_slipping()) }
  }
}

// The slips are judged against this note's vibration, to the nearest sample.
spec fn is_timed_for(stretch: Stretch, note: Note) -> Bool {
  (48_000.0 / note.hertz()).round().to_int() == stretch.period
}

// The same person is bowing the same note the same way, or is still not bowing it.
spec fn carries_on(before: Gesture, after: Gesture) -> Bool {
  is_same_way = match (before.stroke, after.stroke) {
    (some(first), some(second)) => (first.velocity > 0) == (second.velocity > 0)
    (none, none) => true
    else => false
  }

  is_same_way and before.hand.note() == after.hand.note() and before.performer == after.performer
}

// Vibrato aside, a string is tuned to its highest finger's note. It's left alone unless it's bowed,
// and then it gets the stroke's own speed and distance.
spec fn obeys(contact: Contact, gesture: Gesture, string: CelloString) -> Bool {
  note = Note { string, stop: gesture.hand.stop_on(string) }
  is_rocked = gesture.has_vibrato and note.stop > 0
  is_bowed = gesture.stroke is not none and string == gesture.hand.bowed_string
  (is_rocked or identical(contact.period, 48_000.0 / note.hertz()))
    and (is_bowed or (contact.velocity == 0.0 and contact.grip == 0.0))
    and (if is_bowed and gesture.stroke is some(stroke) {
      identical(contact.velocity, F64(stroke.velocity) / 1000.0)
        and identical(contact.place, F64(stroke.distance) / 690.0)
    })
}
