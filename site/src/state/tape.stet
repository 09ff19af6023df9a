// Sends a take's sound through the cello's body, as the strings' own sound goes.
import browser

import ../rules/slips { sample_rate }
import ../rules/sync { is_left_behind }
import ./engine
import ./recording
import ./speaker

// The sound is faded in and out over this many seconds, since a jump would click.
const fade_time = 0.005

// The origin is when the take's start would have been heard, by the audio clock.
data Reel { source: AudioBufferSourceNode, fader: GainNode, origin: F64 }

var reel: Reel? = none

// The time in the take that its sound has reached.
fn Reel.position(self) -> Int {
  seconds = @fader.context.current_time - @origin
  (seconds * F64(sample_rate)).round().to_int() else panic("the audio clock is finite")
}

// The same, or none if there's no sound to go by.
pub fn position() -> Int? {
  playing = try @reel
  if playing.fader.context.state != :running or engine.audio_thread == :stopped { return none }
  playing.position()
}

// Sound that comes late, or is taken away and comes back, has to join the picture at this time.
pub fn keep_up(time: Size) {
  body = speaker.body else return
  audio = body.context
  if audio.state != :running { return stop() }
  if @reel is some(reel) and not is_left_behind(reel.position(), time) { return }

  stop()
  if engine.audio_thread == :stopped { return }
  samples = recording.recorder.kept.sound()
  buffer = audio.create_buffer(1, samples.size, sample_rate)
  buffer.copy_to_channel(Float32Array(samples), 0)
  (source, fader) = (AudioBufferSourceNode(audio, buffer: buffer), GainNode(audio, gain: 0))
  source.connect(fader)
  fader.connect(body)

  (now, seconds) = (audio.current_time, F64(time) / F64(sample_rate))
  end = now + buffer.duration - seconds
  fader.gain.set_target_at_time(1, now, fade_time)
  fader.gain.set_target_at_time(0, max(now, end - 6.0 * fade_time), fade_time)
  source.start(now, seconds)
  @reel = Reel { source, fader, origin: now - seconds }
}

pub fn stop() {
  playing = @reel.take() else return
  now = playing.fader.context.current_time
  playing.fader.gain.set_target_at_time(0, now, fade_time)
  playing.source.stop(now + 10.0 * fade_time)
}
