// Plays the take again. The page shows the take's hands in place of the player's, which are left
// just as they were, so there's nothing to put back when it ends.
import ../rules/moment { Pose }
import ../rules/picking { start_of_note }
import ../rules/slips { sample_rate }
import ./player
import ./recording
import ./tape

// The time in the take that's being heard.
pub var position: Size? = none

// A take that plays to its end isn't stopped, so its last note rings on.
var is_stopped = true

pub live is_playing = @position is not none
pub live heard = recording.moment_at(@position)

// The hands to draw.
pub live pose = @heard?.pose
  else Pose { hand: player.hand, bow: player.bow, has_vibrato: player.has_vibrato }

pub fn start() {
  claim player.bow.pressure == old player.bow.pressure
    and player.bow.distance == old player.bow.distance
  claim player.has_vibrato == old player.has_vibrato
  claim old player.is_watching or player.hand == old player.hand

  player.stop_watching()
  player.lift_bow()
  recording.end()
  @is_stopped = false
  @position = start_of_note(recording.recorder.kept.moments, recording.picked_time else 0)
}

pub fn stop() {
  @position = none
  @is_stopped = true
}

task cut_the_sound {
  run while @is_stopped

  tape.stop()
}

task run_along {
  run while @is_playing

  var last_frame = await Window.next_frame()
  loop {
    tape.keep_up(@position else return)
    now = await Window.next_frame()
    before = @position else return
    time = before
      + ((now - last_frame) * F64(sample_rate) / 1000.0).round().to_int_clamped(0, recording.length)
    last_frame = now
    @position = if time < recording.length { time } else { none }
  }
}
