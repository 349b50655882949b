// Double clicks and taps whose first half changes what the second would do.
import test_tabs { css, wait }
import ./app
import ./playing { SilentSpeaker, figures, wait_for_beat }
import ./pressing { Device, middle_of, opening_on, press_at }
import ./speaker { Speaker }

with test_tabs, Speaker = SilentSpeaker {}

test "a double press on Next chorus cuts one chorus short, and a later press cuts another" {
  set_time_limit(120s)
  device = each(Device.desktop, Device.phone)
  (presses_again, third_chorus_on, applause) = each((false, 41, 57), (true, 13, 15))
  tab = opening_on(device, 8)
  spot = middle_of(tab, "Next chorus")
  wait(240ms)
  press_at(tab, device, spot)
  expect figures(tab).has("Beat 8")
  wait_for_beat(tab, 9)
  press_at(tab, device, spot)
  wait_for_beat(tab, 11)
  if presses_again { press_at(tab, device, spot) }
  wait_for_beat(tab, third_chorus_on - 1)
  expect figures(tab).has("Chorus 2")
  wait_for_beat(tab, third_chorus_on)
  expect figures(tab).has("Chorus 3") and figures(tab).has("Applause {applause}")
}

test "a slow double click on the pause's card throws no ball" {
  set_time_limit(120s)
  (button, in_air, waiting) = each(("Carry on", 2, 1), ("Start over", 0, 2))
  tab = opening_on(:desktop, 4)
  tab.press("n")
  wait_for_beat(tab, 5)
  tab.press("p")
  spot = middle_of(tab, button)
  press_at(tab, :desktop, spot)
  wait(410ms)
  press_at(tab, :desktop, spot)
  expect tab.count(css("section")) == 0 and figures(tab).has("Drops 0 of 3")
  expect (tab.count(css(".juggled")), tab.count(css(".waiting"))) == (in_air, waiting)
}
