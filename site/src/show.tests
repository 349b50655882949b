const kick = Aim { drum: :kick, height: 4 }
const hat = Aim { drum: :hat, height: 2 }

fn Show.play_to(edit self, beat: Int) {
  for _ in @beat..beat { @tick() }
}

// The kick is caught on beats 5, 9, 13…, and the hi-hat on 6, 8, 10….
fn opening() -> Show {
  var show = Show()
  expect show.throw(kick) is :joined
  show.play_to(4)
  expect show.throw(hat) is :joined
  show
}

test "the count waits for the first throw" {
  var show = Show()
  show.play_to(50)
  expect show.beat == 1 and show.ending is none
}

test "a second throw has to wait two beats, and trying sooner costs nothing" {
  var show = Show()
  _ = show.throw(kick)
  show.play_to(2)
  expect show.throw(kick) is :no_ball
  show.play_to(3)
  expect show.throw(kick) is :joined and show.drops == 0
}

test "a chorus of 32 beats adds an arm and a ball" {
  var show = opening()
  show.play_to(32)
  expect (show.chorus, show.arms, show.waiting) == (1, 2, 0)
  show.play_to(33)
  expect (show.chorus, show.arms, show.waiting) == (2, 3, 1)
}

test "each strike earns a point for each different height" {
  var show = opening()
  expect show.applause == 1

  // The hi-hat is struck on 5, 7 and 9, and the kick on 8.
  show.play_to(9)
  expect show.applause == 1 + 4 * 2
}

test "the show ends when a chorus ends with two balls waiting" {
  var show = opening()
  show.play_to(200)
  expect show.ending == :too_many_waiting and show.beat == 96 and show.chorus == 3
  expect show.throw(kick) is :no_ball
}

test "the third refusal ends the show" {
  var show = Show()
  _ = show.throw(kick)
  for beat in [9, 17, 25] {
    expect show.ending is none
    show.play_to(beat)
    expect show.throw(kick) == :refused(Refusal { beat: beat + 4, hand: 0, ball: 0, drum: :kick })
  }

  show.tick()
  expect show.ending == :too_many_drops and show.beat == 25
}

test "hurrying ends the chorus with the bar, however often it's asked for" {
  var show = opening()
  show.play_to(each(5, 6, 7, 8))
  show.hurry()
  show.hurry()
  expect show.next_chorus_on == 9
}

test "two quick balls can leave a third no room" {
  var show = Show()
  _ = show.throw(hat)
  show.play_to(4)
  expect not show.is_stuck()
  _ = show.throw(hat)
  expect not show.is_stuck()
  show.play_to(33)
  expect show.is_stuck()
}

type Pause = Int where 0 <= it <= 30

test "a beat is shown as open just when a throw on it would join" (moves: List<(Pause, Aim)>) {
  var show = Show()
  _ = show.throw(kick)
  for (pause, aim) in moves {
    was_open = show.is_open(aim.height, show.beat + pause)
    show.play_to(show.beat + pause)
    expect (show.throw(aim) is :joined) == was_open
  }
}

expect [tempo(2), tempo(3), tempo(17), tempo(30)] == [150, 158, 270, 270]
