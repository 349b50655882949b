import ./link
import ./rehearsing { long_show, play_to }

const kick = Aim { drum: :kick, height: 4 }
const hat = Aim { drum: :hat, height: 2 }

// The kick is caught on beats 5, 9, 13…, and the hi-hat on 6, 8, 10….
fn opening() -> Show {
  var show = Show()
  expect show.throw(kick) is :joined
  play_to(edit show, 4)
  expect show.throw(hat) is :joined
  show
}

test "the count waits for the first throw" {
  var show = Show()
  play_to(edit show, 50)
  expect show.beat == 1 and show.ending is none
}

test "a second throw has to wait two beats, and trying sooner costs nothing" {
  var show = Show()
  _ = show.throw(kick)
  play_to(edit show, 2)
  expect show.throw(kick) is :no_ball
  play_to(edit show, 3)
  expect show.throw(kick) is :joined and show.drops == 0
}

test "a chorus of 32 beats adds an arm and a ball" {
  var show = opening()
  play_to(edit show, 32)
  expect (show.chorus, show.arms, show.waiting) == (1, 2, 0)
  play_to(edit show, 33)
  expect (show.chorus, show.arms, show.waiting) == (2, 3, 1)
}

test "each strike earns a point for each different height" {
  var show = opening()
  expect show.applause == 1

  // The hi-hat is struck on 5, 7 and 9, and the kick on 8.
  play_to(edit show, 9)
  expect show.applause == 1 + 4 * 2
}

test "the show ends when a chorus ends with two balls waiting" {
  var show = opening()
  play_to(edit show, 200)
  expect show.ending == :too_many_waiting and show.beat == 96 and show.chorus == 3
  expect show.throw(kick) is :no_ball
}

test "the third refusal ends the show" {
  var show = Show()
  _ = show.throw(kick)
  for beat in [9, 17, 25] {
    expect show.ending is none
    play_to(edit show, beat)
    expect show.throw(kick) == :refused(Refusal { beat: beat + 4, hand: 0, ball: 0, drum: :kick })
  }

  show.tick()
  expect show.ending == :too_many_drops and show.beat == 25
}

test "hurrying ends the chorus with the bar, however often it's asked for" {
  var show = opening()
  play_to(edit show, each(5, 6, 7, 8))
  show.hurry()
  show.hurry()
  expect show.next_chorus_on == 9
}

test "two quick balls can leave a third no room" {
  var show = Show()
  _ = show.throw(hat)
  play_to(edit show, 4)
  expect not show.is_stuck()
  _ = show.throw(hat)
  expect not show.is_stuck()
  play_to(edit show, 33)
  expect show.is_stuck()
}

type Pause = Int where 0 <= it <= 30

test "a beat is shown as open just when a throw on it would join" (moves: List<(Pause, Aim)>) {
  var show = Show()
  _ = show.throw(kick)
  for (pause, aim) in moves {
    was_open = show.is_open(aim.height, show.beat + pause)
    play_to(edit show, show.beat + pause)
    expect (show.throw(aim) is :joined) == was_open
  }
}

expect [tempo(2), tempo(3), tempo(17), tempo(30)] == [150, 158, 270, 270]

// Plays on to a beat, and gives the beats on which this drum sounded.
fn Show.listen_to(edit self, beat: Int, drum: Drum) -> List<Int> {
  var beats = List<Int>()
  for _ in @beat..beat {
    @tick()
    if @pattern.strikes(@beat).any(strike => strike.drum == drum) { beats.push(@beat) }
  }

  beats
}

fn Show.call_on(edit self, beat: Int, drum: Drum) {
  play_to(edit self, beat)
  @call(@pattern.throws.find_where(throw => throw.drum == drum) else panic("it's in the air"))
}

test "a called ball sounds once more, and is waiting from its next catch" {
  var show = opening()
  show.call_on(6, :kick)
  expect show.returning()?.catcher(9) == 1
  expect show.listen_to(8, :kick) == [8] and (show.pattern.variety(), show.waiting) == (2, 0)
  play_to(edit show, 9)
  expect (show.pattern.variety(), show.waiting) == (1, 1)
  expect show.listen_to(13, :kick).is_empty() and show.applause == 10
  expect show.throw(Aim { drum: :snare, height: 6 }) is :joined
  expect show.listen_to(24, :snare) == [18, 24]
}

test "no ball can be called while another is on its way back, or when it's alone" {
  (called_on, heard, back_on) = each((8, List<Int>(), 9), (9, [12], 13))
  var show = opening()
  show.call_on(called_on, :kick)
  show.call_on(called_on, :hat)
  expect show.listen_to(back_on - 1, :kick) == heard and show.waiting == 0
  show.call_on(back_on, :hat)
  expect show.waiting == 1 and show.returning() is none and not show.can_call()
}

test "a called ball's last catch refuses a throw, and its later ones don't" {
  snare = Aim { drum: :snare, height: 6 }
  var show = opening()
  play_to(edit show, 33)
  var uncalled = copy show
  show.call_on(33, :kick)
  expect show.throw(Aim { ..snare, height: 4 })
    == :refused(Refusal { beat: 37, hand: 0, ball: 0, drum: :kick })
  expect show.is_open(6, 35)
  play_to(edit show, 35)
  expect show.throw(snare) is :joined and show.returning() is not none

  play_to(edit uncalled, 35)
  expect uncalled.throw(snare) == :refused(Refusal { beat: 65, hand: 1, ball: 0, drum: :kick })
}

test "a ball that's back on a chorus's last beat can end the show" {
  var show = opening()
  show.call_on(62, :hat)
  expect show.is_overloaded()
  play_to(edit show, 65)
  expect (show.ending, show.beat, show.waiting, show.applause) == (:too_many_waiting, 64, 2, 90)
}

test "a ball that's back on a chorus's first beat doesn't end the one before" {
  var show = opening()
  show.call_on(62, :kick)
  expect not show.is_overloaded()
  play_to(edit show, 65)
  expect show.ending is none and (show.chorus, show.waiting, show.applause) == (3, 3, 92)
}

test "a link leaves out a ball that was on its way back when the show ended" {
  var show = opening()
  for beat in [33, 35] {
    play_to(edit show, beat)
    expect show.throw(Aim { drum: :snare, height: 3 }) is :refused(_)
  }

  show.call_on(37, :kick)
  expect show.throw(Aim { drum: :snare, height: 2 })
    == :refused(Refusal { beat: 41, hand: 1, ball: 0, drum: :kick })
  expect show.ending == :too_many_drops and link.encode(show.lasting_pattern()) == "hat.2.2.4"
}

fn Show.keep_on(edit self, beat: Int) {
  play_to(edit self, beat)
  @keep()
}

test "a kept ball misses no strike, and the show goes on as if it hadn't been called" {
  var show = opening(), uncalled = opening()
  show.call_on(6, :kick)
  expect show.listen_to(8, :kick) == [8]
  show.keep()
  expect show.listen_to(13, :kick) == [12] and show.applause == 15
  expect show.listen_to(16, :kick) == [16]
  play_to(edit uncalled, 16)
  expect show == uncalled
}

test "it's too late to keep a ball on the beat of its last catch" {
  var show = opening()
  show.call_on(6, :kick)
  show.keep_on(9)
  expect show.waiting == 1 and not show.can_keep()
  play_to(edit show, 13)
  expect show.applause == 10
}

test "any ball can be called on the beat that one is kept" {
  (drum, back_on) = each((Drum.kick, 13), (Drum.hat, 12))
  var show = opening()
  show.call_on(9, :kick)
  show.keep_on(10)
  show.call_on(10, drum)
  expect show.returning()?.drum == drum and show.returning()?.last_catch == back_on
}

test "keeping gives back no drop, and doesn't hold up the next throw" {
  snare = Aim { drum: :snare, height: 4 }
  var show = opening()
  show.call_on(33, :kick)
  expect show.throw(snare) is :refused(_)
  show.keep_on(34)
  expect show.drops == 1 and show.returning() is none
  play_to(edit show, 35)
  expect show.throw(snare) is :joined
}

test "a ball can't be kept once a throw has taken its room, and is caught just once more" {
  var show = opening()
  show.call_on(33, :kick)
  play_to(edit show, 35)
  expect show.can_keep()

  // Hand 1 would catch both this and the kick on beat 65.
  expect show.throw(Aim { drum: :snare, height: 6 }) is :joined
  expect not show.can_keep()
  show.keep()
  expect show.listen_to(64, :kick) == [36] and show.waiting == 1
}

test "a ball can be kept on a show's last beat, and not once the show has ended" {
  var show = opening()
  play_to(edit show, 35)
  _ = show.throw(Aim { drum: :snare, height: 4 })
  show.call_on(126, :kick)
  (beat, pattern) =
    each((128, "kick.4.2.1_hat.2.2.4_snare.4.3.35"), (129, "hat.2.2.4_snare.4.3.35"))
  show.keep_on(beat)
  play_to(edit show, 129)
  expect (show.beat, show.applause) == (128, 233) and link.encode(show.lasting_pattern()) == pattern
}

test "any of 68 balls can be called and kept" {
  var show = long_show()
  uncalled = copy show
  for ball in 0..68 {
    show.call(ball)
    expect show.can_keep()
    show.keep()
    expect show == uncalled
  }
}
