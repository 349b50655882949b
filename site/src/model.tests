// A show against a slow model of its rules, which passes each ball from hand to hand.
import ./hint { best_call }
import ./kit { Drum }
import ./show { Aim, Show }

data Ball { drum: Drum, height: Int, hands: Int, lands_on: Int, hand: Int, is_called: Bool = false }

data Model {
  air: List<Ball> = [],
  beat: Int = 1,
  last_beat: Int = 32,
  arms: Int = 2,
  waiting: Int = 2,
  ready_on: Int = 1,
  drops: Int = 0,
  applause: Int = 0,
  is_over: Bool = false,
}

fn Ball.pass_on(edit self) {
  @lands_on += @height
  @hand = (@hand + 1) % @hands
}

// Two balls are back where they began after the product of their rounds.
fn first_clash(take ours: Ball, take theirs: Ball) -> Ball? {
  limit = ours.lands_on + 8 + ours.height * ours.hands * theirs.height * theirs.hands
  while ours.lands_on <= limit {
    if (ours.lands_on, ours.hand) == (theirs.lands_on, theirs.hand) { return theirs }
    if ours.lands_on < theirs.lands_on {
      ours.pass_on()
    } else if theirs.is_called {
      return none
    } else {
      theirs.pass_on()
    }
  }

  none
}

fn Model.ball(self, drum: Drum, height: Int) -> Ball {
  Ball { drum, height, hands: @arms, lands_on: @beat + height, hand: 0 }
}

fn Model.has_ball(self) -> Bool { not @is_over and @waiting > 0 and @beat >= @ready_on }

fn Model.is_lit(self, height: Int) -> Bool {
  @has_ball() and @air.all(other => first_clash(@ball(:kick, height), other) is none)
}

// Gives the beat, hand and drum of a refusal.
fn Model.throw(edit self, aim: Aim) -> (Int, Int, Drum)? {
  if not @has_ball() { return none }
  ball = @ball(aim.drum, aim.height)
  @ready_on = @beat + 2
  if @air.filter_map(other => first_clash(ball, other)).min_by(it => it.lands_on) is some(clash) {
    @drops += 1
    @is_over = @drops == 3
    return (clash.lands_on, clash.hand, clash.drum)
  }

  @air.push(ball)
  @waiting -= 1
  none
}

fn Model.can_call(self) -> Bool {
  not (@is_over or @air.any(ball => ball.is_called) or @air.size <= 1 or @waiting == 4)
}

fn Model.call(edit self, ball: Int) {
  if @can_call() { @air[ball].is_called = true }
}

// A ball that went on past its last catch mustn't ever share a hand with another.
fn Model.can_keep(self) -> Bool {
  ball = @air.first_where(it => it.is_called) else return false
  not @is_over and @air.all(other => other.is_called or first_clash(ball, other) is none)
}

fn Model.keep(edit self) {
  if not @can_keep() { return }
  for edit ball in @air { ball.is_called = false }
}

fn Model.tick(edit self) {
  if @is_over or @air.is_empty() { return }
  if @beat == @last_beat {
    @is_over = @waiting >= 2
    if @is_over { return }
    @last_beat += 32
    @arms += 1
    @waiting += 1
  }

  @beat += 1
  beat = @beat
  @waiting += @air.count(ball => ball.is_called and ball.lands_on == beat)
  @air.retain(ball => not (ball.is_called and ball.lands_on == beat))
  for edit ball in @air {
    if ball.lands_on == beat { ball.pass_on() }
  }

  heights = Set.of(@air.map(ball => ball.height))
  @applause += @air.count(ball => ball.lands_on == beat + 1) * heights.size
}

// The beats and heights on which a throw would join, found by waiting for each.
fn lights(take model: Model, until: Int) -> List<(Int, Int)> {
  var lit = List<(Int, Int)>()
  for beat in model.beat..=until {
    for height in 2..=8 {
      if model.is_lit(height) { lit.push((beat, height)) }
    }

    model.tick()
  }

  lit
}

fn waiting_at_the_end(take model: Model) -> Int {
  for _ in model.beat..model.last_beat { model.tick() }
  model.waiting
}

fn Model.hint(self) -> Int? {
  if @waiting < 2 or not @can_call() or not lights(self, @last_beat).is_empty() { return none }
  counts = List.filled_by(@air.size, ball => {
    var trial = copy self
    trial.call(ball)
    lights(trial, @last_beat).size
  })

  counts.find_where(count => count == counts.max())
}

fn expect_same(show: Show, model: Model) {
  expect (show.beat, show.arms, show.waiting, show.drops, show.applause)
    == (model.beat, model.arms, model.waiting, model.drops, model.applause)
  expect (show.ending is not none) == model.is_over and show.can_call() == model.can_call()
  expect show.can_keep() == model.can_keep()
  expect show.pattern.throws.map(throw => (throw.drum, Int(throw.height), throw.is_called()))
    == model.air.map(ball => (ball.drum, ball.height, ball.is_called))
  if model.is_over { return }

  var lit = List<(Int, Int)>()
  for beat in show.beat..=model.last_beat + 8 {
    for height in 2..=8 {
      if show.is_open(height, beat) { lit.push((beat, height)) }
    }
  }

  expect lit == lights(model, model.last_beat + 8)
  waiting = waiting_at_the_end(model)
  expect show.is_overloaded() == (waiting >= 2)
  expect show.is_stuck() == (waiting > 0 and lit.all(light => light.0 > model.last_beat))
  expect best_call(show) == model.hint()
}

// Throws at random would soon end the show, so most of them wait for a light.
type Move = throw(Aim) | throw_on_light(Drum, u8) | call(u8) | take_hint | keep(u8) | wait(u8)

test "a show agrees with the model, move by move" (moves: List<Move>, seed: u8) {
  set_time_limit(2m)
  var show = Show(), model = Model {}
  opening = [Move.throw(Aim { drum: :kick, height: 4 }), :throw_on_light(:hat, seed)]
  for move in opening[..] + moves + moves + moves {
    var beats = 0, aim: Aim? = none, called: Int? = none
    match move {
      :throw(aimed) => aim = aimed
      :throw_on_light(drum, choice) => {
        lit = lights(model, model.last_beat + 8)
        if lit.is_empty() { continue }
        (beat, height) = lit[Int(choice) % lit.size]
        beats = beat - model.beat
        aim = Aim { drum, height }
      }
      :call(choice) => called = Int(choice) % model.air.size
      :take_hint => called = model.hint()
      :keep(choice) => beats = Int(choice) % 4
      :wait(choice) => beats = Int(choice) % 32
    }

    for _ in 0..beats {
      show.tick()
      model.tick()
    }

    if aim is some(aimed) {
      refusal = if show.throw(aimed) is :refused(it) { (it.beat, it.hand, it.drum) } else { none }
      expect refusal == model.throw(aimed)
    }

    if called is some(ball) {
      show.call(ball)
      model.call(ball)
    }

    if move is :keep(_) {
      show.keep()
      model.keep()
    }

    expect_same(show, model)
    if model.is_over { return }
  }
}

// Random moves seldom fit a throw between a call and its last catch.
test "a ball is kept just when the model keeps it, whatever was thrown since its call" {
  set_time_limit(2m)
  var show = Show(), model = Model {}
  (ball, called_on) = (each(0, 1), each(33..41))
  for (height, beat) in [(4, 1), (2, 4), (each(2..=8), called_on)] {
    for _ in model.beat..beat {
      show.tick()
      model.tick()
    }

    if beat == called_on {
      show.call(ball)
      model.call(ball)
    }

    _ = show.throw(Aim { drum: :bell, height })
    _ = model.throw(Aim { drum: :bell, height })
  }

  expect_same(show, model)
  show.keep()
  model.keep()
  expect_same(show, model)
}
