// This runs in the page. It taps whatever goes to the speakers, and defines `listen`.
export function addMicrophone() {
  const connect = AudioNode.prototype.connect
  let analyser
  AudioNode.prototype.connect = function (target, ...rest) {
    if (target === this.context.destination) {
      analyser = new AnalyserNode(this.context, { fftSize: 4096 })
      connect.call(this, analyser)
      window.audio = this.context
    }
    return connect.call(this, target, ...rest)
  }

  // The pitch is given by the first shift at which the sound nearly matches itself.
  function pitchOf(samples) {
    const head = samples.subarray(0, 2048)
    const energy = head.reduce((sum, sample) => sum + sample ** 2, 0)
    const mismatch = shift => head.reduce((sum, sample, i) => sum + (sample - samples[i + shift]) ** 2, 0)
    for (let shift = 40; shift < 1000; shift++) {
      if (mismatch(shift) < energy / 10 && mismatch(shift) <= mismatch(shift + 1)) return 48000 / shift
    }
    return 0
  }

  // How much of the sound's energy is at the open D's own frequency. A whistle has little there.
  function shareOfFundamental(samples) {
    const along = wave => samples.reduce((sum, sample, i) => sum + sample * wave(2 * Math.PI * 146.8 * i / 48000), 0)
    const energy = samples.reduce((sum, sample) => sum + sample ** 2, 0)
    return 2 * (along(Math.sin) ** 2 + along(Math.cos) ** 2) / samples.length / energy
  }

  window.listen = () => {
    const samples = new Float32Array(4096)
    analyser?.getFloatTimeDomainData(samples)
    const peak = Math.max(...samples.map(Math.abs))
    return { peak, hertz: pitchOf(samples), fundamental: shareOfFundamental(samples) }
  }
}
