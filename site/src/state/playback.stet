// Plays the take again. The page shows the take's hands in place of the player's, which are left
// just as they were, so there's nothing to put back when it ends.
import ../rules/moment { Pose }
import ../rules/picking { start_of_note }
import ../rules/slips { sample_rate }
import ./player
import ./recording
import ./tape
import ./teacher

// The audio clock can move in long steps, so the picture may run this far ahead of it.
const most_lead = sample_rate / 10

// The time in the take that's being heard.
pub var position: Size? = none

// A take that plays to its end isn't stopped, so its last note rings on.
var is_stopped = true

pub live is_playing = @position is not none
pub live heard = recording.moment_at(@position)

// The hands to draw.
pub live pose = @heard?.pose
  else Pose { hand: player.hand, bow: player.bow, has_vibrato: player.has_vibrato }

pub fn start() {
  claim player.bow.pressure == old player.bow.pressure
    and player.bow.distance == old player.bow.distance
  claim player.has_vibrato == old player.has_vibrato
  claim old teacher.is_playing or player.hand == old player.hand

  player.lift_bow()
  recording.end()
  @is_stopped = false
  @position = start_of_note(recording.recorder.kept.moments, recording.picked_time else 0)
}

pub fn stop() {
  @position = none
  @is_stopped = true
}

task cut_the_sound {
  run while @is_stopped

  tape.stop()
}

// The picture follows the sound, skipping whatever it's too slow to draw.
task run_along {
  run while @is_playing

  // The last playback may still be ringing.
  tape.stop()
  _ = await Window.next_frame()
  loop {
    tape.keep_up(@position else return)

    // A frame's own time won't do, since on a slow device that's long past when the frame runs.
    last_frame = Clock.monotonic()
    _ = await Window.next_frame()
    before = @position else return
    var time = before + (Clock.monotonic() - last_frame).micros() * sample_rate / 1_000_000
    if tape.position() is some(sound) { time = max(before, time.clamp(sound, sound + most_lead)) }
    @position = if time < recording.length { time } else { none }
  }
}
