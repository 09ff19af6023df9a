// Takes the sound from the bridge to the ear.
import browser

import ../physics/echoes
import ../rules/slips { sample_rate }
import ./playback

const volume = 0.09

// The broad peaks and dips of a cello's body.
table Resonance | hertz: F64 | sharpness: F64 | decibels: F64 {
  air           | 100.0      | 3.0            | 3.0
  top_plate     | 195.0      | 2.5            | 5.0
  back_plate    | 420.0      | 2.0            | 5.0
  nasal_dip     | 1150.0     | 1.5            | -4.0
  bridge        | 2100.0     | 1.2            | 6.0
}

pub var has_woken = false
pub var context: AudioContext? = none
pub var is_muted = false
var output: GainNode? = none

// The live strings and a take both go in at the body.
var strings: GainNode? = none
pub var body: AudioNode? = none

// A browser only allows sound after a key, a press or the end of a touch, and may suspend it again
// at any time.
pub action wake() {
  overlap if running

  @has_woken = true
  if @context is none { @context = new_context() }
  audio = @context else return
  if audio.state != :running {
    await audio.resume() catch _ {}
  }
}

fn new_context() -> AudioContext? {
  if not window.supports("AudioContext") { return none }
  AudioContext(latency_hint: :interactive, sample_rate: sample_rate) catch _ { return none }
}

pub fn toggle_mute() {
  @is_muted = not @is_muted
  if @output is some(output) {
    output.gain.set_target_at_time(level(), output.context.current_time, 0.02)
  }
}

// A string that's still ringing would be heard over the take.
task damp_for_playback {
  restart on playback.is_playing

  damper = @strings else return
  damper.gain.set_target_at_time(
    if playback.is_playing { 0 } else { 1 },
    damper.context.current_time,
    0.005,
  )
}

fn level() -> F64 {
  if @is_muted { 0.0 } else { volume }
}

pub fn connect(bridge: AudioNode) {
  audio = bridge.context

  // The bow's steady drag on the bridge makes no sound, and would only use up the headroom.
  (damper, inlet) = (GainNode(audio), BiquadFilterNode(audio, type: :highpass, frequency: 60))
  var chain: List<AudioNode> = [bridge, damper, inlet]
  for peak in Resonance.all {
    chain.push(
      BiquadFilterNode(
        audio,
        type: :peaking,
        frequency: peak.hertz,
        q: peak.sharpness,
        gain: peak.decibels,
      )
    )
  }

  gain = GainNode(audio, gain: level())
  chain.push(BiquadFilterNode(audio, type: :lowpass, frequency: 6000))
  chain.push(ConvolverNode(audio, buffer: echo_buffer(audio), disable_normalization: true))
  chain.push(gain)
  chain.push(DynamicsCompressorNode(audio, threshold: -14, knee: 8, ratio: 16, attack: 0.002))
  chain.push(audio.destination)
  for i in 1..chain.size { chain[i - 1].connect(chain[i]) }
  @strings = damper
  @body = inlet
  @output = gain
}

fn echo_buffer(audio: BaseAudioContext) -> AudioBuffer {
  buffer = audio.create_buffer(2, sample_rate, sample_rate)
  buffer.copy_to_channel(Float32Array(echoes.impulse_response(1)), 0)
  buffer.copy_to_channel(Float32Array(echoes.impulse_response(2)), 1)
  buffer
}
