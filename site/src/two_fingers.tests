// Taps on buttons while another finger is on the stage.
import test_tabs { BrowserTab, css }
import ./app
import ./playing { SilentSpeaker, figures, listed, news, throw, wait_for_beat }
import ./pressing { opening_on, start_on }
import ./speaker { Speaker }

with test_tabs, Speaker = SilentSpeaker {}

const kick = "Call back the kick at height 4"
const keep_kick = "Keep the kick at height 4"

fn second_finger_down(tab: BrowserTab, button: Str) {
  box = tab.bounding_box(button)
  tab.finger_down(button, box.width / 2.0, box.height / 2.0, finger: 2)
}

fn second_finger_tap(tab: BrowserTab, button: Str) {
  second_finger_down(tab, button)
  tab.finger_up(finger: 2)
}

fn is_muted(tab: BrowserTab) -> Bool { tab.attribute("Mute", "aria-pressed") == "true" }

test "a second finger keeps a ball" {
  set_time_limit(120s)
  tab = opening_on(:phone, 5)
  tab.tap(kick)
  tab.finger_down(css("#stage"), 233.0, 232.0)
  wait_for_beat(tab, 7)
  second_finger_tap(tab, keep_kick)
  wait_for_beat(tab, 13)
  expect listed(tab) == ["Kick 4", "Hi-hat 2"] and figures(tab).has("Applause 15")
}

test "a second finger mutes, and the first still throws" {
  set_time_limit(120s)
  tab = start_on(:phone)
  throw(tab, :kick, 4)
  tab.finger_down(css("#stage"), 387.0, 320.0)
  wait_for_beat(tab, 3)
  second_finger_tap(tab, "Mute")
  wait_for_beat(tab, 4)
  tab.finger_up()
  expect is_muted(tab) and news(tab) == "Hi-hat joins in, every 2 beats."
}

test "a second finger pauses, and the first then throws nothing" {
  set_time_limit(120s)
  tab = start_on(:phone)
  throw(tab, :kick, 4)
  tab.finger_down(css("#stage"), 233.0, 276.0)
  wait_for_beat(tab, 5)
  second_finger_tap(tab, "Pause")
  tab.finger_up()
  expect tab.is_visible("Intermission") and figures(tab).has("Drops 0 of 3")
  expect listed(tab) == ["Kick 4"]
}
