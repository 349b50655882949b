// The page's one way of making a sound.
import browser
import ./kit { Drum }
import ./pattern { Strike }
import ./voices

pub port Speaker {
  // A browser allows sound only after a click or a key press, so call this from a handler.
  wake()

  // `at` is in milliseconds, on the clock that times the frames.
  play(strike: Strike, at: F64)

  // Forgets the strikes that haven't sounded yet, and says whether there were any.
  cancel() -> Bool
}

// The audio clock moves in small jumps, which would make the rhythm limp. So the gap between the
// two clocks is kept, and measured again only when it's this many seconds out.
const allowed_drift = 0.04

type Cue { source: AudioBufferSourceNode, time: F64 }

type Rig {
  context: AudioContext,
  mixer: GainNode,
  sounds: List<AudioBuffer>,
  clock_gap: F64 = 0.0,
  cues: List<Cue> = [],
}

fn Rig.new() -> Rig {
  context = AudioContext()
  mixer = GainNode(context, gain: 0.6)
  limiter = DynamicsCompressorNode(context, threshold: -8, knee: 6, ratio: 16, attack: 0.002)
  mixer.connect(limiter)
  connect_through_ceiling(limiter, context)
  Rig { context, mixer, sounds: Drum.all.map(drum => buffer_of(voices.samples(drum))) }
}

// The limiter is too slow for the first instant of many strikes at once.
fn connect_through_ceiling(limiter: DynamicsCompressorNode, context: AudioContext) {
  // A curve covers the levels from -1 to 1, so the sound is scaled down to fit it.
  (loudest, steps) = (4.0, 1000)
  curve = List.filled_by(
    2 * steps + 1,
    step => voices.rounded_off(loudest * F64(step - steps) / F64(steps)),
  )
  scaler = GainNode(context, gain: 1.0 / loudest)
  ceiling = WaveShaperNode(context, curve: curve)
  limiter.connect(scaler)
  scaler.connect(ceiling)
  ceiling.connect(context.destination)
}

fn buffer_of(samples: [F32]) -> AudioBuffer {
  buffer = AudioBuffer(length: samples.size, sample_rate: voices.sample_rate)
  buffer.copy_to_channel(Float32Array(samples), 0)
  buffer
}

fn Rig.play(edit self, strike: Strike, at: F64) {
  now = @context.current_time
  gap = now - window.performance.now() / 1000.0
  if (gap - @clock_gap).abs() > allowed_drift { @clock_gap = gap }
  time = max(at / 1000.0 + @clock_gap, now)

  cents = 100 * voices.semitones(strike.drum, strike.hand)
  source = AudioBufferSourceNode(@context, buffer: @sounds[Int(strike.drum)], detune: cents)
  panner = StereoPannerNode(@context, pan: 0.12 * F64(Int(strike.drum) - Drum.all.size / 2))
  source.connect(panner)
  panner.connect(@mixer)
  source.start(time)
  @cues.retain(cue => cue.time > now)
  @cues.push(Cue { source, time })
}

fn Rig.cancel(edit self) -> Bool {
  now = @context.current_time
  unheard = @cues.filter(cue => cue.time > now)
  for cue in unheard { cue.source.stop() }
  @cues.clear()
  not unheard.is_empty()
}

var rig: Rig? = none

pub data WebSpeaker {}

pub WebSpeaker is Speaker {
  fn wake(self) {
    if speaker.rig is none and window.supports("AudioContext") { speaker.rig = Rig() }
    if speaker.rig is some(rig) { resume(rig.context) }
  }

  fn play(self, strike: Strike, at: F64) {
    if edit speaker.rig is some(rig) and rig.context.state is :running { rig.play(strike, at) }
  }

  fn cancel(self) -> Bool {
    if edit speaker.rig is some(rig) { rig.cancel() } else { false }
  }
}

// A phone suspends the sound during a call. If it won't resume, the show goes on in silence.
action resume(context: AudioContext) {
  restart if running

  await context.resume() catch _ {}
}
