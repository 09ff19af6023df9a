// Plays the take again. The page shows the take's hands in place of the player's, which are left
// just as they were, so there's nothing to put back when it ends.
import ../rules/moment { Pose }
import ../rules/picking { start_of_note }
import ../rules/slips { sample_rate }
import ../rules/sync { next_picture }
import ./player
import ./recording
import ./tape
import ./teacher

// A take that plays to its end isn't stopped, so its last note rings on.
type Phase = stopped | playing(time: Size) | ringing

var phase = Phase.stopped

// The time in the take that's being heard.
pub live position: Size? = if @phase is :playing(time) { time } else { none }
pub live is_playing = @position is not none
pub live heard = recording.moment_at(@position)

// The hands to draw.
pub live pose = @heard?.pose
  else Pose { hand: player.hand, bow: player.bow, has_vibrato: player.has_vibrato }

pub fn start() {
  claim player.bow.pressure == old player.bow.pressure
    and player.bow.distance == old player.bow.distance
  claim player.has_vibrato == old player.has_vibrato
  claim old teacher.is_playing or player.hand == old player.hand

  player.lift_bow()
  recording.end()
  time = start_of_note(recording.recorder.kept.moments, recording.picked_time else 0)
  @phase = if time is some(first) { :playing(first) } else { :ringing }
}

pub fn stop() { @phase = :stopped }

task cut_the_sound {
  run while @phase == :stopped

  tape.stop()
}

// The picture follows the sound, skipping whatever it's too slow to draw.
task run_along {
  run while @is_playing

  // The last playback may still be ringing.
  tape.stop()
  _ = await Window.next_frame()
  loop {
    tape.keep_up(@position else return)

    // A frame's own time won't do, since on a slow device that's long past when the frame runs.
    last_frame = Clock.monotonic()
    _ = await Window.next_frame()
    before = @position else return
    passed = (Clock.monotonic() - last_frame).micros() * sample_rate / 1_000_000
    time = next_picture(before, passed, tape.position())
    @phase = if time < recording.length { :playing(time) } else { :ringing }
  }
}
