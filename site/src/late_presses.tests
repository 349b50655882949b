// Presses that come just after a ball is back, and its entry has left the list.
import test_tabs { BrowserTab, becomes_true, css, wait }
import ./app
import ./layout { Point }
import ./playing {
  Device, SilentSpeaker, aim, call_hat, call_kick, call_snare, called, figures, keep_kick, listed,
  news, opening_to, three_balls_to, throw, wait_for_beat,
}
import ./pressing { middle_of, press_at }
import ./speaker { Speaker }

with test_tabs, Speaker = SilentSpeaker {}

// Calls the kick on beat 58, and returns as it comes back, with the spot that was pressed.
fn call_kick_on_58(device: Device) -> (BrowserTab, Point) {
  tab = opening_to(35, device: device)
  throw(tab, :snare, 4)
  wait_for_beat(tab, 58)
  spot = middle_of(tab, call_kick)
  press_at(tab, device, spot)
  wait_for_beat(tab, 61)
  (tab, spot)
}

test "a late press on Keep doesn't call the ball that has moved there" {
  set_time_limit(5m)
  device = each(Device.all)
  (tab, spot) = call_kick_on_58(device)
  press_at(tab, device, spot)
  expect called(tab).is_empty() and listed(tab) == ["Hi-hat 2", "Snare 4"]
  wait_for_beat(tab, 65)
  expect figures(tab).has("Chorus 3") and figures(tab).has("Applause 105")
  expect tab.count(css(".waiting")) == 2
}

test "a ball can be called at once from another spot, or later from that one" {
  set_time_limit(5m)
  (tab, _) = call_kick_on_58(:desktop)
  (beat, ball, notice) = each(
    (61, call_snare, "Snare 4 is coming back on beat 63."),
    (63, call_hat, "Hi-hat 2 is coming back on beat 64."),
  )
  wait_for_beat(tab, beat)
  tab.click(ball)
  expect tab.texts(css(".returning")) == [notice]
}

test "a late space bar on Keep throws nothing, and a later one throws" {
  set_time_limit(120s)
  tab = opening_to(6)
  tab.click(call_kick)
  aim(tab, :snare, 4)
  tab.press("tab")
  expect tab.is_focused(keep_kick)
  wait_for_beat(tab, 9)
  tab.press("space")
  expect tab.count(css(".waiting")) == 1 and listed(tab) == ["Hi-hat 2"]
  expect figures(tab).has("Drops 0 of 3")
  wait_for_beat(tab, 11)
  tab.press("space")
  expect news(tab) == "Snare joins in, every 4 beats."
  wait_for_beat(tab, 16)
  expect figures(tab).has("Applause 15") and figures(tab).has("Drops 0 of 3")
}

// Returns in the very frame when the called ball is back.
fn wait_for_return(tab: BrowserTab) { expect becomes_true(2s, () => called(tab).is_empty()) }

fn expect_no_move(tab: BrowserTab, in_air: Int) {
  expect called(tab).is_empty() and listed(tab).size == in_air
  expect figures(tab).has("Drops 0 of 3")
}

test "all of any ball's entry is dead for half a second after it's back, and no longer" {
  set_time_limit(5m)

  // The narrowest list scrolls, so its entries can slide either way.
  (device, width) = each((Device.desktop, 1280), (Device.phone, 390), (Device.phone, 280))
  tab = three_balls_to(7, device: device)
  if device is :phone { tab.resize(width, 664) }
  ball = each(call_kick, call_hat, call_snare)
  tab.hover(ball)
  box = tab.bounding_box(ball)
  tab.press_in(ball, "enter")
  wait_for_return(tab)
  for time in [0ms, 250ms, 249ms] {
    wait(time)
    for (across, down) in [(0.5, 0.5), (0.02, 0.5), (0.98, 0.5), (0.5, 0.04), (0.5, 0.96)] {
      spot = Point { x: box.x + box.width * across, y: box.y + box.height * down }
      press_at(tab, device, spot)
      expect called(tab).is_empty()
    }
  }

  expect_no_move(tab, 2)
  wait(2ms)
  press_at(tab, device, middle_of(tab, if ball == call_hat { call_snare } else { call_hat }))
  expect called(tab).size == 1
}

test "two balls that are back within half a second each leave a dead spot" {
  set_time_limit(120s)
  tab = three_balls_to(7)
  tab.press("n")
  wait_for_beat(tab, 10)
  throw(tab, :bell, 6)

  // They're back on beats 12 and 13, and the bell is then where the hi-hat was.
  spot = middle_of(tab, call_hat)
  for ball in [call_hat, call_kick] {
    tab.press_in(ball, "enter")
    wait_for_return(tab)
  }

  press_at(tab, :desktop, spot)
  expect_no_move(tab, 2)
}

test "Space is dead for half a second just if the entry had the focus, and no key has left it" {
  set_time_limit(5m)

  // The snare fits on beat 9 and not on 10. If nothing is thrown, the news is still the hi-hat's.
  nothing = "Hi-hat joins in"
  (has_focus, key, time, answer) = each(
    (true, "", 499ms, nothing),
    (true, "", 501ms, "Refused!"),
    (true, "m", 0ms, nothing),
    (true, "tab", 0ms, nothing),
    (true, "right", 0ms, "Conga joins in"),
    (true, "escape", 0ms, "Snare joins in"),
    (false, "", 0ms, "Snare joins in"),
  )
  tab = opening_to(6)
  aim(tab, :snare, 4)
  tab.click(call_kick)
  if has_focus { tab.focus(keep_kick) }
  wait_for_return(tab)
  if key != "" { tab.press(key) }
  wait(time)
  tab.press("space")
  expect news(tab).starts_with(answer) and called(tab).is_empty()
}
