// When the speaker is silent. real_sound.tests and the scripts in test/ use the real one.
import test_tabs { css, open_tab, wait }
import ./app
import ./playing { SilentSpeaker, figures, start_show, throw, wait_for_beat }
import ./speaker { Speaker }

with test_tabs, Speaker = SilentSpeaker {}

test "the house pattern is silent except while someone listens" {
  tab = open_tab("/")
  wait(1s)
  expect Speaker.play.calls.is_empty()
  tab.click("Listen to this pattern")
  wait(1s)
  tab.click("Stop listening")
  strikes = Speaker.play.calls.size
  wait(1s)
  expect strikes > 0 and Speaker.play.calls.size == strikes
}

test "a muted show goes on in silence" {
  tab = start_show()
  tab.click("Mute")
  throw(tab, :kick, 4)
  wait_for_beat(tab, 10)
  expect Speaker.play.calls.is_empty() and figures(tab).has("Applause 2")
  tab.press("m")
  wait_for_beat(tab, 13)
  expect Speaker.play.calls.size == 1
}

test "asking to listen lifts a mute" {
  tab = open_tab("/")
  tab.click("Mute")
  tab.click("Listen to this pattern")
  wait(1s)
  expect not Speaker.play.calls.is_empty()
}

test "a ball that was a beat from its drum as the show ended never sounds or rings it" {
  tab = start_show()
  throw(tab, :kick, 4)
  for beat in [3, 5, 7] {
    wait_for_beat(tab, beat)
    throw(tab, :snare, 3)
  }

  // The kick was struck on beat 4, and would have been again on 8.
  always(() => tab.count(css(".ringing")) == 0, () => wait(3s))
  expect tab.is_visible("1 applause") and Speaker.play.calls.size == 1
}
