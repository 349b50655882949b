// One instant of a pattern, and where each ball is at that instant.
import ./kit { Drum }
import ./layout { Layout, Point, line_y, side_of }
import ./pattern { Pattern }
import ./throws { Throw }

// A parabola whose top is at the level `peak`.
pub data Arc { from: Point, to: Point, peak: F64 }

pub fn Arc.at(self, progress: F64) -> Point {
  (rise, fall) = ((@from.y - @peak).sqrt(), (@to.y - @peak).sqrt())
  from_top = progress * (rise + fall) - rise
  Point { x: @from.x + (@to.x - @from.x) * progress, y: @peak + from_top * from_top }
}

// A quadratic curve is a parabola too, so SVG can draw this exactly.
pub fn Arc.path(self) -> Text {
  control = @at(0.5) * 2.0 - (@from + @to) / 2.0
  "M{@from.pair()} Q{control.pair()} {@to.pair()}"
}

// Times are in beats, with a fraction. From `spilled_at` on, nobody is juggling the balls.
pub data Scene {
  layout: Layout,
  pattern: Pattern,
  arms: F64,
  now: F64,
  spilled_at: F64? = none,
  // The last ball to have come back.
  landed: Throw? = none,
  // What `with_landed` gives. It's kept here, since every drum and hand reads it on every frame.
  seen_throws: List<Throw>,
}

// The balls whose strikes and catches are shown. One that comes back leaves the pattern half a beat
// before it's seen to land, so it's put back here.
pub fn with_landed(pattern: Pattern, landed: Throw?) -> List<Throw> {
  if landed is some(throw) { pattern.throws + [throw] } else { pattern.throws }
}

pub fn Scene.hand(self, hand: Int) -> Point { @layout.hand(hand, @arms) }

pub fn Scene.is_spilled(self) -> Bool { @spilled_at is some(moment) and @now >= moment }

// A ball's flight to its drum and its bounce to the next hand, after it's been caught so many
// times.
pub fn Scene.arcs(self, throw: Throw, catches: Int) -> (Arc, Arc) {
  thrower = @hand((catches + throw.hands - 1) % throw.hands)
  catcher = @hand(catches % throw.hands)
  drum = @layout.drum(throw.drum)
  flight = Arc { from: thrower, to: drum, peak: line_y(throw.height) }
  (flight, Arc { from: drum, to: catcher, peak: catcher.y - 26.0 })
}

pub fn Scene.ball_at(self, throw: Throw, time: F64) -> Point {
  if @spilled_at is some(moment) and time > moment {
    loose = time - moment
    drift = side_of(throw.start) * 9.0 * F64(throw.height)
    return @juggled_at(throw, moment) + Point { x: drift, y: 70.0 * loose - 110.0 } * loose
  }

  @juggled_at(throw, time)
}

fn Scene.juggled_at(self, throw: Throw, time: F64) -> Point {
  elapsed = max(time - F64(throw.start), 0.0)
  catches = whole(elapsed) / throw.height
  since_catch = elapsed - F64(catches * throw.height)
  flight_beats = F64(throw.height - 1)
  (flight, bounce) = @arcs(throw, catches)
  if since_catch < flight_beats {
    flight.at(since_catch / flight_beats)
  } else {
    bounce.at(since_catch - flight_beats)
  }
}

// A called ball finishes its last bounce, and then hops to `rest`. This is none once it's there.
pub fn Scene.landing_at(self, rest: Point) -> Point? {
  throw = try @landed
  caught_at = F64(try throw.last_catch)
  if @now >= caught_at + 0.5 { return none }
  if @now <= caught_at { return @juggled_at(throw, @now) }
  hop(@juggled_at(throw, caught_at), rest).at(2.0 * (@now - caught_at))
}

pub fn hop(from: Point, to: Point) -> Arc { Arc { from, to, peak: min(from.y, to.y) - 30.0 } }

// This is 1 as the drum is struck, and fades to 0 within the beat.
pub fn Scene.ringing(self, drum: Drum) -> F64 {
  beat = whole(@now)
  is_struck = @is_played(beat)
    and @seen_throws.any(throw => throw.drum == drum and throw.catcher(beat + 1) is not none)
  if is_struck { 1.0 - (@now - F64(beat)) } else { 0.0 }
}

// How long ago the hand caught a ball, which is negative just before it does. It's none if there's
// no catch within half a beat.
pub fn Scene.since_catch(self, hand: Int) -> F64? {
  beat = whole(@now + 0.5)
  is_catching = @is_played(beat) and @seen_throws.any(throw => throw.catcher(beat) == hand)
  if is_catching { @now - F64(beat) } else { none }
}

pub fn Scene.is_played(self, beat: Int) -> Bool {
  not (@spilled_at is some(moment) and F64(beat) > moment)
}

// The latest whole beat.
pub fn whole(time: F64) -> Int {
  time.floor().to_int() else panic("a time is a finite number")
}
