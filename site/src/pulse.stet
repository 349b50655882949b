// The arithmetic of things that repeat. A pattern never ends, so whether two of its parts ever
// coincide has to be worked out, and can't be found by looking some way ahead.

// Any beat at all. `every beat: Int` would stop at 64 bits, and two pulses may first meet later.
pub spec data Beat { number: Int }

// The beats `first`, `first + period`, `first + 2 * period` and so on, forever.
pub data Pulse { first: Int, period: Int } where period > 0

pub spec fn Pulse.has(self, beat: Int) -> Bool { beat >= @first and (beat - @first) % @period == 0 }

// Whether the two pulses ever fall on the same beat.
pub fn Pulse.meets(self, other: Pulse) -> Bool {
  claim result == any beat: Beat { @has(beat.number) and other.has(beat.number) }

  gcd = @period.gcd(other.period)
  if (other.first - @first) % gcd != 0 {
    prove every beat: Beat { not (@has(beat.number) and other.has(beat.number)) } by {
      never_meet(self, other, gcd, beat.number)
    }

    return false
  }

  spec meeting = Beat { number: some_meeting(self, other, gcd) }
  prove @has(meeting.number) and other.has(meeting.number)
  true
}

pub fn Pulse.first_meeting(self, other: Pulse) -> Int? {
  claim terminates
  claim if result is some(beat) { @has(beat) and other.has(beat) }
  claim every beat: Beat {
    if @has(beat.number) and other.has(beat.number) {
      result is some(first) and first <= beat.number
    }
  }

  if not @meets(other) { return none }
  spec limit = some_meeting(self, other, @period.gcd(other.period))
  var beat = @first
  while beat < other.first or (beat - other.first) % other.period != 0 {
    invariant @has(beat) and beat <= limit
    decreases limit - beat

    beat += @period
  }

  beat
}

// What divides both periods would divide the gap between the first beats, if the pulses ever met.
proof fn never_meet(a: Pulse, b: Pulse, divisor: Int, beat: Int) {
  require divisor > 0 and a.period % divisor == 0 and b.period % divisor == 0
  require (b.first - a.first) % divisor != 0
  claim not (a.has(beat) and b.has(beat))

  // The gap would be the difference of these two multiples.
  prove if a.has(beat) { (beat - a.first) % divisor == 0 }
  prove if b.has(beat) { (beat - b.first) % divisor == 0 }
}

// Euclid's algorithm, which gives a common divisor of a and b as a sum of their multiples.
spec fn bezout(a: Int, b: Int) -> (Int, Int, Int) {
  require a > 0 and b >= 0
  claim result.0 > 0 and a % result.0 == 0 and b % result.0 == 0
  claim result.0 == result.1 * a + result.2 * b
  decreases b

  if b == 0 { return (a, 1, 0) }
  (divisor, x, y) = bezout(b, a % b)
  (divisor, y, x - a / b * y)
}

// A beat that both pulses have, by the Chinese remainder theorem. It needn't be the first.
spec fn some_meeting(a: Pulse, b: Pulse, gcd: Int) -> Int {
  require gcd > 0 and (b.first - a.first) % gcd == 0
  require every d: Int {
    if d > 0 and a.period % d == 0 and b.period % d == 0 { gcd % d == 0 }
  }

  claim a.has(result) and b.has(result)

  (divisor, x, y) = bezout(a.period, b.period)
  prove gcd % divisor == 0
  prove (b.first - a.first) % divisor == 0
  scale = (b.first - a.first) / divisor
  rounds = max(max(-x * scale, y * scale), 0)
  steps_of_a = x * scale + rounds * b.period
  steps_of_b = -y * scale + rounds * a.period
  prove steps_of_a >= 0 and steps_of_b >= 0
  prove a.first + steps_of_a * a.period == b.first + steps_of_b * b.period
  a.first + steps_of_a * a.period
}
