// The sound of each drum, worked out sample by sample from sine waves and noise.
import math { tau }
import random
import ./kit { Drum }

pub const sample_rate = 44_100

// A sine wave that takes `decay` seconds to fall by a factor of e. A skin is tighter at the moment
// that it's struck, so the pitch begins higher by `bend` times itself, and then settles.
data Partial { hertz: F64, level: F64, decay: F64, bend: F64 }

const bend_seconds = 0.022

fn partial(hertz: F64, level: F64, decay: F64, bend: F64 = 0.0) -> Partial {
  Partial { hertz, level, decay, bend }
}

// The tuned drums are all on A.
fn partials(drum: Drum) -> List<Partial> {
  match drum {
    :kick => [partial(55.0, 0.8, 0.12, bend: 2.6), partial(110.0, 0.17, 0.04, bend: 3.0)]
    :bass => [partial(110.0, 0.5, 0.22), partial(220.0, 0.24, 0.14), partial(440.0, 0.12, 0.05)]
    :snare => [partial(185.0, 0.32, 0.045, bend: 0.4), partial(330.0, 0.16, 0.03, bend: 0.3)]
    :conga => [partial(220.0, 0.46, 0.08, bend: 0.3), partial(350.0, 0.14, 0.035)]
    :hat => [partial(6_140.0, 0.02, 0.03), partial(8_370.0, 0.02, 0.035)]
    :pan => [
      partial(440.0, 0.2, 0.22),
      partial(443.0, 0.06, 0.22),
      partial(880.0, 0.13, 0.16),
      partial(1_323.0, 0.06, 0.08),
    ]
    :bell => [partial(880.0, 0.17, 0.4), partial(2_429.0, 0.06, 0.14), partial(4_752.0, 0.03, 0.05)]
  }
}

// The level and the decay of the hiss, which for most drums is just the click of the ball.
table hiss(drum: Drum) -> (F64, F64) {
  :snare => (0.42, 0.05)
  :hat   => (0.22, 0.025)
  else   => (0.07, 0.003)
}

fn Partial.at(self, time: F64) -> F64 {
  cycles = @hertz * (time + @bend * bend_seconds * (1.0 - (-time / bend_seconds).exp()))
  @level * (-time / @decay).exp() * (tau * cycles).sin()
}

pub fn samples(drum: Drum) -> List<F32> {
  waves = partials(drum)
  (hiss_level, hiss_decay) = hiss(drum)
  seconds = 6.0 * max(waves.map(wave => wave.decay).max() else 0.0, hiss_decay)
  count = (seconds * F64(sample_rate)).to_int() else panic("a sound lasts a few seconds")
  var noise = random.new(1), last_noise = 0.5, sound = List<F32>()
  for index in 0..count {
    time = F64(index) / F64(sample_rate)

    // The difference between one random number and the next is a bright kind of noise.
    next_noise = noise.float()
    rustle = (next_noise - last_noise) * hiss_level * (-time / hiss_decay).exp()
    last_noise = next_noise
    sound.push(F32(math.sum_of(waves, wave => wave.at(time)) + rustle))
  }

  sound
}

// A ball sounds a different note for each hand that it's bound for, so its round is a tune. The
// tuned drums keep to one pentatonic scale, in which any notes go together.
pub fn semitones(drum: Drum, hand: Int) -> Int {
  tune: List<Int> = match drum {
    :kick | :snare => [0]
    :hat => [0, -2]
    :bass => [0, -5, 3, 0, -2, 5, 0, 7]
    :conga => [0, 5, 0, -2]
    :pan => [0, 7, 3, 10, 5, 12, 7, -2]
    :bell => [7, 0, 10, 3, 12, 5]
  }

  tune[hand % tune.size]
}

// The mix is left as it is up to this level.
const clean_level = 0.85

// Bends a louder level so that it stays short of 1, where a sound card would cut it off.
pub fn rounded_off(level: F64) -> F64 {
  claim if level.abs() <= clean_level { result == level }
  claim if level.is_finite() { -1.0 < result < 1.0 }

  over = level.abs() - clean_level
  if over <= 0.0 { return level }
  room = 0.99 - clean_level
  bent = clean_level + room * (over / (over + room))
  if level < 0.0 { -bent } else { bent }
}
