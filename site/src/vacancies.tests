// Presses that come just after a ball is back, and its entry has left the list.
import test_tabs { BrowserTab, css }
import ./app
import ./layout { Point }
import ./playing { SilentSpeaker, aim, called, figures, listed, news, throw, wait_for_beat }
import ./pressing { Device, middle_of, opening_on, press_at }
import ./speaker { Speaker }

with test_tabs, Speaker = SilentSpeaker {}

const kick = "Call back the kick at height 4"
const hat = "Call back the hi-hat at height 2"
const snare = "Call back the snare at height 4"

// Calls the kick on beat 58, and returns as it comes back, with the spot that was pressed.
fn call_kick_on_58(device: Device) -> (BrowserTab, Point) {
  tab = opening_on(device, 35)
  throw(tab, :snare, 4)
  wait_for_beat(tab, 58)
  spot = middle_of(tab, kick)
  press_at(tab, device, spot)
  wait_for_beat(tab, 61)
  (tab, spot)
}

test "a late press on Keep doesn't call the ball that has moved there" {
  set_time_limit(5m)
  device = each(Device.desktop, Device.phone)
  (tab, spot) = call_kick_on_58(device)
  press_at(tab, device, spot)
  expect called(tab).is_empty() and listed(tab) == ["Hi-hat 2", "Snare 4"]
  wait_for_beat(tab, 65)
  expect figures(tab).has("Chorus 3") and figures(tab).has("Applause 105")
  expect tab.count(css(".waiting")) == 2
}

test "a ball can be called at once from another spot, or later from that one" {
  set_time_limit(5m)
  (tab, _) = call_kick_on_58(:desktop)
  (beat, ball, notice) = each(
    (61, snare, "Snare 4 is coming back on beat 63."),
    (63, hat, "Hi-hat 2 is coming back on beat 64."),
  )
  wait_for_beat(tab, beat)
  tab.click(ball)
  expect tab.texts(css(".returning")) == [notice]
}

test "a late space bar on Keep throws nothing, and a later one throws" {
  set_time_limit(120s)
  tab = opening_on(:desktop, 6)
  tab.click(kick)
  aim(tab, :snare, 4)
  tab.press("tab")
  expect tab.is_focused("Keep the kick at height 4")
  wait_for_beat(tab, 9)
  tab.press("space")
  expect tab.count(css(".waiting")) == 1 and listed(tab) == ["Hi-hat 2"]
  expect figures(tab).has("Drops 0 of 3")
  wait_for_beat(tab, 11)
  tab.press("space")
  expect news(tab) == "Snare joins in, every 4 beats."
  wait_for_beat(tab, 16)
  expect figures(tab).has("Applause 15") and figures(tab).has("Drops 0 of 3")
}
