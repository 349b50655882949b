// The arithmetic of things that repeat. A pattern never ends, so whether two of its parts ever
// coincide has to be worked out, and can't be found by looking some way ahead.

// The beats `first`, `first + period`, `first + 2 * period` and so on, forever.
pub data Pulse { first: Int, period: Int } where period > 0

pub spec fn Pulse.has(self, beat: Int) -> Bool { beat >= @first and (beat - @first) % @period == 0 }

// Whether the two pulses ever fall on the same beat.
pub fn Pulse.meets(self, other: Pulse) -> Bool {
  claim if not result {
    every beat: Int { not (@has(beat) and other.has(beat)) }
  }

  (other.first - @first) % @period.gcd(other.period) == 0
}

pub fn Pulse.first_meeting(self, other: Pulse) -> Int? {
  claim terminates
  claim if result is some(beat) { @has(beat) and other.has(beat) }
  claim every beat: Int {
    if @has(beat) and other.has(beat) { result is some(first) and first <= beat }
  }

  if not @meets(other) { return none }
  spec limit = some_meeting(self, other, @period.gcd(other.period))
  var beat = @first
  while beat < other.first or (beat - other.first) % other.period != 0 {
    invariant @has(beat) and beat <= limit
    decreases limit - beat

    beat += @period
  }

  beat
}

// Euclid's algorithm, which gives a common divisor of a and b as a sum of their multiples.
spec fn bezout(a: Int, b: Int) -> (Int, Int, Int) {
  require a > 0 and b >= 0
  claim result.0 > 0 and a % result.0 == 0 and b % result.0 == 0
  claim result.0 == result.1 * a + result.2 * b
  decreases b

  if b == 0 { return (a, 1, 0) }
  (divisor, x, y) = bezout(b, a % b)
  (divisor, y, x - a / b * y)
}

// A beat that both pulses have, by the Chinese remainder theorem. It needn't be the first.
spec fn some_meeting(a: Pulse, b: Pulse, gcd: Int) -> Int {
  require gcd > 0 and (b.first - a.first) % gcd == 0
  require every d: Int {
    if d > 0 and a.period % d == 0 and b.period % d == 0 { gcd % d == 0 }
  }

  claim a.has(result) and b.has(result)

  (divisor, x, y) = bezout(a.period, b.period)
  prove gcd % divisor == 0
  prove (b.first - a.first) % divisor == 0
  scale = (b.first - a.first) / divisor
  rounds = max(max(-x * scale, y * scale), 0)
  steps_of_a = x * scale + rounds * b.period
  steps_of_b = -y * scale + rounds * a.period
  prove steps_of_a >= 0 and steps_of_b >= 0
  prove a.first + steps_of_a * a.period == b.first + steps_of_b * b.period
  a.first + steps_of_a * a.period
}
