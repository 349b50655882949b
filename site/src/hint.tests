import ./kit { Drum }
import ./link
import ./rehearsing { long_show, play_to }

fn join(edit show: Show, beat: Int, drum: Drum, height: Height) {
  play_to(edit show, beat)
  expect show.throw(Aim { drum, height }) is :joined
}

fn count_lights(show: Show) -> Int {
  var count = 0
  for beat in show.beat..show.next_chorus_on {
    for height in 2..=8 {
      if show.is_open(height, beat) { count += 1 }
    }
  }

  count
}

// The lights that each ball's call would leave, found by making it.
fn lights_by_trying(show: Show) -> List<Int> {
  var counts = List.filled(show.pattern.throws.size, 0)
  for ball in 0..counts.size {
    var trial = copy show
    trial.call(ball)
    counts[ball] = count_lights(trial)
  }

  counts
}

test "the hint saves a show, which ends a chorus later with four waiting" {
  var show = Show()
  join(edit show, 1, :kick, 4)
  join(edit show, 4, :hat, 2)
  join(edit show, 35, :snare, 4)
  play_to(edit show, 96)
  expect best_call(show) is none
  play_to(edit show, 97)
  expect (show.chorus, show.waiting) == (4, 2) and show.is_stuck()
  expect lights_by_trying(show) == [15, 64, 16] and best_call(show) == 1
  show.call(1)
  play_to(edit show, 98)
  expect show.waiting == 3
  join(edit show, 98, :conga, 6)
  join(edit show, 100, :bell, 6)
  play_to(edit show, 129)
  expect (show.chorus, show.applause, show.waiting) == (5, 222, 2) and best_call(show) is none

  for (called_on, back_on) in [(129, 133), (133, 135)] {
    play_to(edit show, called_on)
    show.call(0)
    expect show.returning()?.last_catch == back_on
  }

  play_to(edit show, 135)
  expect show.waiting == 4 and not show.can_call()
  play_to(edit show, 200)
  expect (show.beat, show.applause, show.waiting) == (160, 239, 4)
  expect link.encode(show.lasting_pattern()) == "conga.6.5.98_bell.6.5.100"
}

test "keeping the marked ball puts out the lights that its call lit, and marks it again" {
  var show = Show()
  join(edit show, 1, :kick, 4)
  join(edit show, 4, :hat, 2)
  join(edit show, 35, :snare, 4)
  play_to(edit show, 97)
  show.call(1)
  expect count_lights(show) == 64 and best_call(show) is none
  show.keep()
  expect count_lights(show) == 0 and best_call(show) == 1
}

test "with 68 balls, the hint is the oldest of the best calls, even when none leaves a light" {
  var show = long_show()
  for (beat, best) in [(1885, 0), (1889, 1), (1907, 8), (1916, 0)] {
    play_to(edit show, beat)
    lights = lights_by_trying(show)
    expect best_call(show) == best and lights.find_where(count => count == lights.max()) == best
  }

  expect lights_by_trying(show).max() == 0
}
