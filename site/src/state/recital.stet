// A recital is the page playing to the player, as the teacher or from a take. The gauges then show
// its pressure and distance, and none of it counts as the player's doing.
import ./playback
import ./teacher

// Starting either one stops the other.
pub type Source = teacher | playback

pub live source: Source? = if teacher.is_playing {
  :teacher
} else if playback.is_playing {
  :playback
} else {
  none
}

pub live is_playing = @source is not none

pub fn stop() {
  playback.stop()
  teacher.stop()
}
