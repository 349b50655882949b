// Double clicks and taps: on an opener, on a button that calls or keeps a ball, and elsewhere.
import test_tabs { BrowserTab, css, wait }
import ./app
import ./layout { Point }
import ./playing {
  Device, SilentSpeaker, call_hat, call_kick, called, figures, is_offered, keep_kick, listed,
  marked, news, opening_to, start_show, three_balls_to, throw, wait_for_beat,
}
import ./pressing {
  Opener, above, lift, middle_of, point_at_stage, press_at, put_down, ready_for, touch_stage,
}
import ./speaker { Speaker }

with test_tabs, Speaker = SilentSpeaker {}

test "a double press on Next chorus cuts one chorus short, and a later press cuts another" {
  set_time_limit(120s)
  device = each(Device.all)
  (presses_again, third_chorus_on, applause) = each((false, 41, 57), (true, 13, 15))
  tab = opening_to(8, device: device)
  spot = middle_of(tab, "Next chorus")
  wait(240ms)
  press_at(tab, device, spot)
  expect figures(tab).has("Beat 8")
  wait_for_beat(tab, 9)
  press_at(tab, device, spot)
  wait_for_beat(tab, 11)
  if presses_again { press_at(tab, device, spot) }
  wait_for_beat(tab, third_chorus_on - 1)
  expect figures(tab).has("Chorus 2")
  wait_for_beat(tab, third_chorus_on)
  expect figures(tab).has("Chorus 3") and figures(tab).has("Applause {applause}")
}

test "a slow double click on the pause's card throws no ball" {
  set_time_limit(120s)
  (button, in_air, waiting) = each(("Carry on", 2, 1), ("Start over", 0, 2))
  tab = opening_to(4)
  tab.press("n")
  wait_for_beat(tab, 5)
  tab.press("p")
  spot = middle_of(tab, button)
  press_at(tab, :desktop, spot)
  wait(410ms)
  press_at(tab, :desktop, spot)
  expect tab.count(css("section")) == 0 and figures(tab).has("Drops 0 of 3")
  expect (tab.count(css(".juggled")), tab.count(css(".waiting"))) == (in_air, waiting)
}

// All that the page says, with the aim and the focus.
fn state(tab: BrowserTab) -> List<Text> {
  [tab.screen()] + tab.texts(css(".aimed")) + ["{tab.count(css("#stage:focus"))}"]
}

test "after any press that can be doubled, another does nothing for half a second and 50 pixels" {
  set_time_limit(5m)
  device = each(Device.all)
  (tab, first) = ready_for(each(Opener.all), device)
  press_at(tab, device, first)
  expect tab.count(css(".staff")) == 1 and tab.count(css("section, dialog")) == 0
  for time in [0ms, 499ms] {
    wait(time)
    for (x, y) in [(0.0, 0.0), (-49.0, 0.0), (-40.0, -27.0)] {
      spot = first + Point { x, y }

      // A mouse aims just by moving.
      if device is :desktop { tab.point_at(css("html"), spot.x, spot.y) }
      after_one = state(tab)
      press_at(tab, device, spot)
      expect state(tab) == after_one
    }
  }
}

test "a second click counts from when the first was let go to when it goes down" {
  set_time_limit(120s)
  (tab, spot) = ready_for(:hurry, :desktop)
  for _ in 0..2 {
    put_down(tab, :desktop, spot)
    wait(150ms)
    lift(tab, :desktop)
    wait(450ms)
  }

  wait_for_beat(tab, 13)
  expect figures(tab).has("Chorus 2")
}

test "a double click on a card's button doesn't throw a ball" {
  tab = start_show()
  tab.press("space")
  tab.click("Pause")
  tab.double_click("Start over")
  expect tab.count(css(".juggled")) == 0 and tab.count(css(".waiting")) == 2
}

test "after any double click that uncovers the stage, it takes another click to throw" {
  set_time_limit(120s)
  opener = each(Opener.all.filter(opener => opener is not :hurry))
  (tab, _) = ready_for(opener, :desktop)

  // The second click has to land on the stage, which for these two takes some arranging.
  if opener is :start { tab.resize(390, 760) }
  if opener is :backdrop { tab.point_at(css("dialog"), -100.0, 100.0) }
  tab.double_click(if opener is :backdrop { css("dialog") } else { opener.label })
  balls = if opener is :carry_on { 1 } else { 0 }
  expect tab.count(css(".juggled")) == balls and figures(tab).has("Drops 0 of 3")
  point_at_stage(tab, above(:kick, 4, :desktop))
  tab.pointer_down()
  expect tab.count(css(".juggled")) == balls + 1
}

test "a double click on a ball's entry just calls it" {
  tab = opening_to(6)
  tab.double_click(call_kick)
  wait_for_beat(tab, 7)
  expect is_offered(tab, keep_kick)
}

test "a double tap just calls a ball, and a later one just keeps it" {
  set_time_limit(120s)
  tab = opening_to(5)
  gap = each(0ms, 300ms)
  tab.tap(call_kick)
  wait(gap)
  tab.tap(keep_kick)
  expect called(tab) == ["Kick 4"]
  wait(400ms)
  tab.tap(keep_kick)
  wait(gap)
  tab.tap(call_kick)
  expect called(tab).is_empty()

  // A key isn't part of a double tap, and nor is a tap on another ball.
  tab.press_in(call_kick, "enter")
  expect called(tab) == ["Kick 4"]
  tab.press("k")
  tab.tap(call_hat)
  expect called(tab) == ["Hi-hat 2"]

  // Once K has kept a ball, the next tap calls it, however soon it comes.
  tab.press("k")
  tab.tap(call_hat)
  expect called(tab) == ["Hi-hat 2"]
}

test "a double tap doesn't call the ball that moves under the finger" {
  set_time_limit(120s)
  tab = three_balls_to(8)
  wait(200ms)
  tab.tap(call_kick)
  wait_for_beat(tab, 9)
  tab.tap(call_hat)
  expect listed(tab) == ["Hi-hat 2", "Snare 4"] and is_offered(tab, call_hat)
}

test "a double press on Call it back calls one ball, though that's back between its halves" {
  set_time_limit(120s)
  device = each(Device.all)
  tab = three_balls_to(7, device: device)
  for beat in [7, 9] {
    wait_for_beat(tab, beat)
    tab.press("n")
  }

  wait_for_beat(tab, 13)
  expect figures(tab).has("Chorus 4") and marked(tab) == ["Hi-hat 2 B"]
  spot = middle_of(tab, "Call it back")

  // On a phone it's a second finger that taps, while the first stays on the stage.
  if device is :phone { touch_stage(tab, above(:bell, 6, :phone), finger: 2) }
  wait_for_beat(tab, 15)
  wait(200ms)
  press_at(tab, device, spot)
  expect figures(tab).has("Beat 15")
  wait_for_beat(tab, 16)
  press_at(tab, device, spot)
  wait_for_beat(tab, 21)
  expect figures(tab).has("Chorus 4") and figures(tab).has("Applause 24")
  expect listed(tab) == ["Kick 4", "Snare 4"] and tab.count(css(".waiting")) == 3
}

test "a double click on the stage throws one ball" {
  tab = start_show()
  point_at_stage(tab, above(:hat, 5, :desktop))
  tab.double_click(css("#stage"))
  expect news(tab) == "Hi-hat joins in, every 5 beats."
  expect tab.count(css(".juggled")) == 1 and figures(tab).has("Drops 0 of 3")
}

test "a double click on Mute is two presses, and doesn't hold up a throw" {
  set_time_limit(120s)
  tab = start_show()
  throw(tab, :kick, 4)
  wait_for_beat(tab, 3)
  tab.double_click("Mute")
  expect tab.attribute("Mute", "aria-pressed") == "false"
  wait_for_beat(tab, 4)
  point_at_stage(tab, above(:hat, 2, :desktop))
  tab.pointer_down()
  expect news(tab) == "Hi-hat joins in, every 2 beats."
}
