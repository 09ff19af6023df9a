// Runs the cello, and keeps what it measured. It runs on the audio thread whenever that's playing.
// Otherwise it runs here in silence, so the page still works without sound.
import browser
import sound

import ../physics/booth { Booth }
import ../physics/cello { Cello }
import ../rules/bow { FrameTime, longest_frame }
import ../rules/slips { sample_rate }
import ../rules/tone { Tone, advise, judge }
import ./playback
import ./player
import ./practice
import ./projector
import ./recital
import ./recording
import ./speaker
import ./survey
import ./teacher

// Whether the audio thread is making samples, which it does even when the page is muted. While it's
// stalled, its last report is too old to judge by. Before it starts and once it has stopped, a
// silent cello stands in for it.
pub type AudioThread = running | stalled | stopped

// These are microseconds since the audio thread last made any.
const stalled_after = 150_000
const stopped_after = 400_000
var time_without_samples = stopped_after

pub live audio_thread: AudioThread = if @time_without_samples >= stopped_after {
  :stopped
} else if @time_without_samples > stalled_after {
  :stalled
} else {
  :running
}

var has_failed_to_start = false
pub live has_no_sound = @has_failed_to_start or (speaker.has_woken and speaker.context is none)

pub var report = Cello().report()

// The slips that the page shows and judges. In playback they're the take's, which no stall affects.
pub live stretch = playback.heard?.stretch else @report.stretch
live can_judge = playback.is_playing or @audio_thread != :stalled
pub live tone = if @can_judge { judge(@stretch) } else { none }
pub live advice = if @can_judge { advise(@stretch) } else { none }

task run_frames {
  var silent_booth: Booth? = none
  var last_frame = await Window.next_frame()
  loop {
    now = await Window.next_frame()

    // A browser with a coarse clock gives several frames the same time, and the bow would seem to
    // stop.
    if now <= last_frame { continue }
    elapsed: FrameTime = ((now - last_frame) * 1000.0).to_int_clamped(1, longest_frame)
    last_frame = now

    player.advance(elapsed)
    @time_without_samples += elapsed
    silent_booth = if @audio_thread == :stopped {
      play_silently(silent_booth.take() else Booth(), elapsed)
    } else {
      none
    }

    projector.advance(@report, elapsed)
    give_credit(elapsed)
  }
}

// The map and the lessons only count the player's own bowing, by the latest report.
pub fn own_tone() -> Tone? {
  claim result
    == (if teacher.is_playing or playback.is_playing or 150_000 < @time_without_samples < 400_000 {
      none
    } else {
      @report.own_tone()
    })

  if recital.is_playing or @audio_thread == :stalled { none } else { @report.own_tone() }
}

fn give_credit(elapsed: FrameTime) {
  survey.observe(player.bow.stroke(), own_tone(), elapsed)
  practice.observe(own_tone().map(heard => @report.playing(heard, player.bow.distance)), elapsed)
}

fn play_silently(take booth: Booth, elapsed: FrameTime) -> Booth {
  var block = List.filled(elapsed * sample_rate / 1_000_000, F32(0.0))
  booth.play(player.gesture(), player.bow)
  booth.fill(edit block)
  @report = booth.cello.report()
  if booth.collect() is some(moment) { recording.observe(moment) }
  booth
}

task play_on_audio_thread {
  run while speaker.context is not none

  context = speaker.context else return
  var (bridge, audible) = await sound.keep(context, () => Booth(), Booth.fill) else {
    @has_failed_to_start = true
    return
  }

  speaker.connect(bridge)
  var samples_before = 0
  loop {
    _ = await Window.next_frame()
    (gesture, held) = (player.gesture(), player.bow)
    (played, heard) = await audible.run((edit it) => {
      finished = it.collect()
      it.play(gesture, held)
      (finished, it.cello.report())
    })

    if heard.samples_played == samples_before { continue }
    samples_before = heard.samples_played

    // If the silent cello has been standing in, this time is already in the take.
    if played is some(moment) and @audio_thread != :stopped { recording.observe(moment) }
    @time_without_samples = 0
    @report = heard
  }
}
