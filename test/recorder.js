// speaker.py runs this before the page starts. It gives the page an audio context that renders to
// samples, on a clock that the test moves, so what's measured doesn't depend on the machine's load.
window.recorder = {
  sampleRate: 24000,
  seconds: 80,
  nowMs: 0,
  context: null,

  // Renders all that the page has scheduled, which can be done only once.
  async measure() {
    if (this.context?.state !== "running") return { tones: [], peak: 0, hum: 0 }
    const samples = (await this.context.startRendering()).getChannelData(0)
    const loudest = () => samples.reduce((most, sample) => Math.max(most, Math.abs(sample)), 0)
    const peak = loudest()

    // A tone lasts for as long as its waves keep passing half of the peak.
    const longestTroughMs = 3, fadeMs = 15
    const tones = []
    samples.forEach((sample, i) => {
      const ms = 1000 * i / this.sampleRate
      if (Math.abs(sample) <= peak / 2) return
      if (tones.length === 0 || ms - tones.at(-1).end > longestTroughMs) {
        tones.push({ start: ms, end: ms, waves: 0 })
      }
      tones.at(-1).end = ms
      if (sample > 0 && samples[i - 1] <= peak / 2) tones.at(-1).waves += 1
    })

    // The hum is the loudest sound that's left without the tones and their fades.
    const indexAt = ms => Math.max(Math.round(ms * this.sampleRate / 1000), 0)
    for (const tone of tones) {
      samples.fill(0, indexAt(tone.start - fadeMs), indexAt(tone.end + fadeMs))
    }
    return { tones, peak, hum: loudest() }
  },
}

window.AudioContext = class extends OfflineAudioContext {
  // It starts suspended, as a phone's may.
  #state = "suspended"

  constructor() {
    super(1, recorder.seconds * recorder.sampleRate, recorder.sampleRate)
    recorder.context = this
  }

  get currentTime() { return recorder.nowMs / 1000 }
  get state() { return this.#state }
  async resume() { this.#state = "running" }
}
