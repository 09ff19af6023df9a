// Keeps what the player has just played, until the page is reloaded.
import ../rules/moment { Moment }
import ../rules/summary { summarize, tallies_of }
import ../rules/takes { Recorder, closing_seconds }
import ./player

pub var recorder = Recorder()
pub live length = @recorder.kept.length()
pub live has_take = @length > 0
pub live findings = summarize(tallies_of(@recorder.kept.moments))

pub fn observe(take heard: Moment) {
  // The last of the player's sound can arrive after the take has ended, and mustn't begin another.
  if player.is_watching { return }
  @recorder.add(heard)
}

pub fn end() { @recorder.end() }

// The recorder only knows the time by its moments, and a hidden tab makes none.
task end_after_silence {
  run while player.bow.stroke() is none

  await sleep(1s * closing_seconds)
  end()
}
