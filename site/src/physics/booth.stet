// A cello with a microphone on its bridge. Bowing a take again might not give the same tone, so
// the sound itself is kept, along with the string and the slips that made it.
import ../rules/bow { Bow }
import ../rules/moment { Moment, Pose }
import ../rules/slips { sample_rate }
import ./cello { Cello, Gesture }

// A hidden tab collects no sound, so it mustn't pile up. What has waited this long is dropped,
// or the stroke that the player left in would begin the take that they came back to.
const longest_moment = sample_rate / 2

pub type Booth { pub readonly cello: Cello, bow: Bow, sound: List<F32> }
  claim @cello.gesture.stroke is none or @cello.gesture.stroke == @bow.stroke()

pub fn Booth.new() -> Booth { Booth { cello: Cello(), bow: Bow(), sound: [] } }

pub fn Booth.play(edit self, gesture: Gesture, held: Bow) {
  proved require gesture.stroke == held.stroke()

  // One gesture's sound is never put down to the next.
  claim @cello.gesture == gesture and @bow == held and @sound.is_empty()

  @cello.play(gesture)
  @bow = held
  @sound.clear()
}

pub fn Booth.fill(edit self, edit block: [F32]) {
  claim identical(@sound, if old @sound.size < 24_000 { old @sound + block } else { old @sound })

  @cello.fill(edit block)
  if @sound.size < longest_moment { @sound.extend(block) }
}

// Hands over what the latest gesture has played, if it was the player's.
pub fn Booth.collect(edit self) -> Moment? {
  claim (result is none)
    == (@cello.gesture.performer == :teacher or not (0 < old @sound.size < 24_000))
  claim if result is some(heard) {
    heard.stretch == @cello.stretch and identical(heard.sound, old @sound)
  }

  claim if result is some(heard) { identical(heard.string, @cello.bowed_string()) }

  // A verdict goes with the note that its slips were timed for, and the stroke that drove them.
  claim if result is some(heard) and heard.tone is not none {
    heard.bowing?.note == @cello.gesture.hand.note()
      and heard.pose.bow.stroke() == @cello.gesture.stroke
  }

  sound = replace(edit @sound, [])
  gesture = @cello.gesture
  if gesture.performer != :player or sound.is_empty() or sound.size >= longest_moment {
    return none
  }

  pose = Pose { hand: gesture.hand, bow: @bow, has_vibrato: gesture.has_vibrato }
  Moment(pose, @cello.bowed_string(), @cello.stretch, sound)
}
