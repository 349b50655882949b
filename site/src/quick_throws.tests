// Throws that come just after a pause, or just after a press that could have been doubled.
import test_tabs { BrowserTab, css, wait }
import ./app
import ./playing { SilentSpeaker, figures, news, throw, wait_for_beat }
import ./pressing { Device, start_on }
import ./speaker { Speaker }

with test_tabs, Speaker = SilentSpeaker {}

// The second chorus is beats 5 to 36, with two balls waiting, and height 4 is lit on beat 35.
fn hurried_opening_on(device: Device, beat: Int) -> BrowserTab {
  tab = start_on(device)
  throw(tab, :kick, 4)
  tab.press("n")
  wait_for_beat(tab, beat)
  tab
}

fn expect_show_saved(tab: BrowserTab) {
  expect news(tab) == "Snare joins in, every 4 beats."
  wait_for_beat(tab, 37)
  expect figures(tab).has("Chorus 3") and figures(tab).has("Applause 9")
}

test "a finger that lands just after Carry on throws when it's lifted" {
  set_time_limit(120s)
  tab = hurried_opening_on(:phone, 32)
  tab.tap("Pause")
  tab.tap("Carry on")
  wait(200ms)
  tab.finger_down(css("#stage"), 233.0, 232.0)
  wait_for_beat(tab, 35)
  tab.finger_up()
  expect_show_saved(tab)
}

test "a click just after P throws" {
  set_time_limit(120s)
  tab = hurried_opening_on(:desktop, 34)
  wait(190ms)
  tab.press("p")
  tab.press("p")
  wait(250ms)
  tab.point_at(css("#stage"), 368.0, 232.0)
  tab.pointer_down()
  expect_show_saved(tab)
}
