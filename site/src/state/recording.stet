// Keeps what the player has just played, until the page is reloaded.
import ../rules/moment { Moment }
import ../rules/picking { Step, index_at, step_from }
import ../rules/summary { summarize, tallies_of }
import ../rules/takes { Recorder, closing_seconds }
import ./playback
import ./player
import ./recital
import ./teacher

// A time in the take that's being looked at, and the moment that was sounding then.
pub data Pick { time: Size, moment: Moment }

pub var recorder = Recorder()
pub live length = @recorder.kept.length()
pub live has_take = @length > 0
pub live summary = summarize(tallies_of(@recorder.kept.moments))

pub var picked_time: Size? = none
pub live picked = pick_at(@picked_time)

fn pick_at(time: Size?) -> Pick? { Pick { time: try time, moment: try moment_at(time) } }

pub fn moment_at(time: Size?) -> Moment? {
  @recorder.kept.moments[try index_at(@recorder.kept.moments, try time)]
}

// A pointer can go past either end of the take.
pub fn pick(time: Int) { @picked_time = time.clamp(0, @length - 1) }

pub fn move_pick(step: Step) {
  @picked_time = step_from(@recorder.kept.moments, @picked_time, step)
}

pub fn drop_pick() { @picked_time = none }

pub fn observe(take heard: Moment) {
  claim if teacher.is_playing or playback.is_playing { identical(@recorder, old @recorder) }

  // The last of the player's sound can arrive after the take has ended, and mustn't begin another.
  if recital.is_playing { return }
  if @recorder.add(heard) { drop_pick() }
}

pub fn end() { @recorder.end() }

// The recorder only knows the time by its moments, and a hidden tab makes none.
task end_after_silence {
  run while player.bow.stroke() is none

  await sleep(1s * closing_seconds)
  end()
}
