// What the stage and the chart of catches show.
import test_tabs { css, wait }
import ./app
import ./playing { SilentSpeaker, aim, dots, position, start_show, throw, wait_for_beat }
import ./speaker { Speaker }

with test_tabs, Speaker = SilentSpeaker {}

test "the guide leads to the aimed drum, which rings before the next hand catches" {
  tab = start_show()
  aim(tab, :conga, 6)
  expect tab.attribute(css(".flight"), "d") is some(path) and path.ends_with(" 500.0 648.0")
  tab.press("space")
  expect tab.count(css(".guide")) == 0

  // The strike comes after five beats of 400 ms, and the catch after six.
  wait(1900ms)
  expect tab.count(css(".ringing")) == 0
  wait(300ms)
  expect tab.texts(css(".ringing")) == ["Conga"]
  wait(380ms)
  expect tab.texts(css(".catching")) == ["1"]
}

test "a ball is drawn on its drum when the drum rings" {
  tab = start_show()
  tab.set_frame_rate(60)
  throw(tab, :conga, 2)
  while tab.count(css(".ringing")) == 0 { wait(10ms) }
  (x, y) = position(tab, ".juggled .ball")
  expect (x - 500.0).hypot(y - 648.0) < 25.0
}

test "the lights and the chorus line slide toward the gate" {
  tab = start_show()
  throw(tab, :kick, 4)
  tab.press("n")
  wait_for_beat(tab, 3)

  // The gate is at 112, and a beat is 44 wide. The chorus ends between beats 4 and 5.
  expect 122.0 < position(tab, ".coming").0 <= 134.0
  expect position(tab, ".chorus").0 == 66.0
}

test "the ladder shows each hand's catches, and crosses out a clash" {
  tab = start_show()
  aim(tab, :kick, 5)
  expect dots(tab, ".proposed circle", 1) == [6, 16, 26]
  throw(tab, :kick, 4)
  wait_for_beat(tab, 4)
  throw(tab, :snare, 3)
  expect dots(tab, ".caught .tone-kick", 1) == [5, 13, 21, 29]
  expect dots(tab, ".caught .tone-kick", 2) == [9, 17, 25]
  expect dots(tab, ".proposed .tone-snare", 1) == [7, 13, 19, 25, 31]
  expect tab.texts(css(".rung"))[10] == "13"
  expect tab.attribute(css(".clash"), "transform") == "translate(94 170)"
}
