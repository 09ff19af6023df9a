// Sends a take's sound through the cello's body, as the strings' own sound goes.
import browser

import ../rules/slips { sample_rate }
import ./engine
import ./recording
import ./speaker

// Both are in seconds. The sound is faded in and out, since a jump would click.
const fade_time = 0.005
const most_lag = 0.25

// The origin is when the take's start would have been heard, by the audio clock.
data Reel { source: AudioBufferSourceNode, fader: GainNode, origin: F64 }

var reel: Reel? = none

// The time in the take that the sound has reached, or none if there's no sound to go by.
pub fn position() -> Int? {
  playing = try @reel
  audio = playing.fader.context
  if audio.state != :running or not engine.is_aloud { return none }
  ((audio.current_time - playing.origin) * F64(sample_rate)).round().to_int()
}

// Playback goes on without sound. So sound that comes late, or is taken away and comes back, has
// to join it at this time in the take. Sound that's ahead is left alone, for the picture to follow.
pub fn keep_up(time: Size) {
  body = speaker.body else return
  audio = body.context
  if audio.state != :running { return stop() }
  seconds = F64(time) / F64(sample_rate)
  if @reel is some(reel) and audio.current_time - reel.origin > seconds - most_lag { return }

  stop()
  if not engine.is_aloud { return }
  samples = recording.recorder.kept.sound()
  buffer = audio.create_buffer(1, samples.size, sample_rate)
  buffer.copy_to_channel(Float32Array(samples), 0)
  (source, fader) = (AudioBufferSourceNode(audio, buffer: buffer), GainNode(audio, gain: 0))
  source.connect(fader)
  fader.connect(body)

  now = audio.current_time
  end = now + buffer.duration - seconds
  fader.gain.set_target_at_time(1, now, fade_time)
  fader.gain.set_target_at_time(0, max(now, end - 6.0 * fade_time), fade_time)
  source.start(now, seconds)
  @reel = Reel { source, fader, origin: now - seconds }
}

pub fn stop() {
  playing = @reel.take() else return
  now = playing.fader.context.current_time
  playing.fader.gain.set_target_at_time(0, now, fade_time)
  playing.source.stop(now + 10.0 * fade_time)
}
