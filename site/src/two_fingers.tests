// Taps on buttons while another finger is on the stage.
import test_tabs { BrowserTab, css, wait }
import ./app
import ./layout { Point }
import ./playing {
  SilentSpeaker, aim, call_kick, called, figures, keep_kick, listed, news, opening_to, start_show,
  throw, wait_for_beat,
}
import ./pressing { above, middle_of, on_drum, touch_stage }
import ./speaker { Speaker }

with test_tabs, Speaker = SilentSpeaker {}

fn second_finger_down(tab: BrowserTab, button: Str) {
  box = tab.bounding_box(button)
  tab.finger_down(button, box.width / 2.0, box.height / 2.0, finger: 2)
}

fn second_finger_tap(tab: BrowserTab, button: Str) {
  second_finger_down(tab, button)
  tab.finger_up(finger: 2)
}

fn second_finger_down_at(tab: BrowserTab, spot: Point) {
  tab.finger_down(css("html"), spot.x, spot.y, finger: 2)
}

fn is_muted(tab: BrowserTab) -> Bool { tab.attribute("Mute", "aria-pressed") == "true" }

test "a second finger keeps a ball" {
  set_time_limit(120s)
  tab = opening_to(5, device: :phone)
  tab.tap(call_kick)
  touch_stage(tab, above(:snare, 4, :phone))
  wait_for_beat(tab, 7)
  second_finger_tap(tab, keep_kick)
  wait_for_beat(tab, 13)
  expect listed(tab) == ["Kick 4", "Hi-hat 2"] and figures(tab).has("Applause 15")
}

test "a second finger mutes, and the first still throws" {
  set_time_limit(120s)
  tab = start_show(device: :phone)
  throw(tab, :kick, 4)
  touch_stage(tab, above(:hat, 2, :phone))
  wait_for_beat(tab, 3)
  second_finger_tap(tab, "Mute")
  wait_for_beat(tab, 4)
  tab.finger_up()
  expect is_muted(tab) and news(tab) == "Hi-hat joins in, every 2 beats."
}

test "a second finger pauses, and the first then throws nothing" {
  set_time_limit(120s)
  tab = start_show(device: :phone)
  throw(tab, :kick, 4)
  touch_stage(tab, above(:snare, 3, :phone))
  wait_for_beat(tab, 5)
  second_finger_tap(tab, "Pause")
  tab.finger_up()
  expect tab.is_visible("Intermission") and figures(tab).has("Drops 0 of 3")
  expect listed(tab) == ["Kick 4"]
}

test "each button of a show answers a tap alike, with or without a finger on the stage" {
  set_time_limit(5m)
  is_aiming = each(false, true)
  tab = opening_to(5, device: :phone)
  aim(tab, :bell, 4)
  if is_aiming { touch_stage(tab, above(:bell, 4, :phone)) }

  for is_on in [true, false] {
    second_finger_tap(tab, "Mute")
    expect is_muted(tab) == is_on
  }

  // A double tap on an entry is one press.
  for entry in [call_kick, keep_kick] { second_finger_tap(tab, entry) }
  expect called(tab) == ["Kick 4"]
  wait(400ms)
  second_finger_tap(tab, keep_kick)
  expect called(tab).is_empty()

  // So is one on "Next chorus", though the chorus changes between its halves.
  for beat in [8, 9] {
    wait_for_beat(tab, beat)
    second_finger_tap(tab, "Next chorus")
  }

  // The throw leaves two balls in the air when the kick is back, and the try to keep it is late.
  spot = middle_of(tab, call_kick)
  second_finger_tap(tab, call_kick)
  wait_for_beat(tab, 11)
  tab.press("space")
  wait_for_beat(tab, 13)
  second_finger_down_at(tab, spot)
  tab.finger_up(finger: 2)
  expect called(tab).is_empty() and listed(tab).size == 2 and figures(tab).has("Chorus 2")

  second_finger_tap(tab, "Pause")
  expect tab.is_visible("Intermission")
  spot_on_card = middle_of(tab, "Carry on")
  for _ in 0..2 {
    second_finger_down_at(tab, spot_on_card)
    tab.finger_up(finger: 2)
  }

  expect tab.count(css("section")) == 0 and listed(tab).size == 2
  expect figures(tab).has("Drops 0 of 3")

  second_finger_tap(tab, "How to play")
  tab.focus("Got it")
  second_finger_tap(tab, "Got it")
  wait(501ms)
  second_finger_tap(tab, "Start over")
  expect listed(tab).is_empty() and tab.texts(css(".aimed.drum")) == ["Bell"]

  if is_aiming {
    tab.finger_up()
    expect news(tab) == "Bell joins in, every 4 beats."
  }
}

test "a tap acts once, whichever finger lands first and whichever is lifted first" {
  set_time_limit(120s)
  (lands_first, lifts_first) = (each(false, true), each(false, true))
  tab = start_show(device: :phone)
  if lands_first { second_finger_down(tab, "Mute") }
  touch_stage(tab, above(:bell, 6, :phone))
  if not lands_first { second_finger_down(tab, "Mute") }
  for finger in if lifts_first { [2, 1] } else { [1, 2] } { tab.finger_up(finger: finger) }
  expect is_muted(tab) and listed(tab) == ["Bell 6"]

  // The next tap is the browser's own again.
  tab.tap("Mute")
  expect not is_muted(tab)
}

test "a second finger's swipe along the list calls nothing, even if it comes back" {
  set_time_limit(120s)
  tab = opening_to(5, device: :phone)
  touch_stage(tab, above(:bell, 6, :phone))
  (path, is_tap) = each(([40.0, 60.0], false), ([60.0, 20.0], false), ([26.0, 24.0], true))
  tab.finger_down(call_kick, 20.0, 20.0, finger: 2)
  for x in path { tab.finger_move(call_kick, x, 20.0, finger: 2) }
  tab.finger_up(finger: 2)
  expect called(tab).size == if is_tap { 1 } else { 0 }
}

test "a finger that's held through a pause is never half of the double tap that ends it" {
  set_time_limit(120s)
  tab = start_show(device: :phone)
  throw(tab, :kick, 4)
  wait_for_beat(tab, 4)

  // This is where "Carry on" will be.
  touch_stage(tab, above(:snare, 2, :phone))
  second_finger_tap(tab, "Pause")
  spot = middle_of(tab, "Carry on")
  second_finger_tap(tab, "Carry on")
  is_doubled = each(false, true)
  if is_doubled { second_finger_down_at(tab, spot) }
  tab.finger_up()
  if is_doubled { tab.finger_up(finger: 2) }
  expect listed(tab) == ["Kick 4", "Snare 2"] and figures(tab).has("Drops 0 of 3")
}

test "a second finger that stays too long for a double tap throws, as the newest finger does" {
  set_time_limit(120s)
  tab = start_show(device: :phone)
  throw(tab, :kick, 4)
  wait_for_beat(tab, 4)
  touch_stage(tab, above(:bell, 6, :phone))
  second_finger_tap(tab, "Pause")
  spot = middle_of(tab, "Carry on")
  second_finger_tap(tab, "Carry on")
  second_finger_down_at(tab, spot)
  wait_for_beat(tab, 6)
  tab.finger_up(finger: 2)
  expect listed(tab) == ["Kick 4", "Snare 2"]
}

test "a brush against the stage during a pause doesn't take the first finger's throw" {
  set_time_limit(120s)
  tab = start_show(device: :phone)
  throw(tab, :kick, 4)
  wait_for_beat(tab, 4)
  touch_stage(tab, above(:snare, 2, :phone))
  second_finger_tap(tab, "Pause")
  touch_stage(tab, on_drum(:bell, :phone), finger: 2)
  tab.finger_up(finger: 2)
  second_finger_tap(tab, "Carry on")
  tab.finger_up()
  expect listed(tab) == ["Kick 4", "Snare 2"]
}

test "a first throw that's made behind the help leaves the show paused" {
  set_time_limit(120s)
  tab = start_show(device: :phone)
  touch_stage(tab, above(:bell, 6, :phone))
  second_finger_tap(tab, "How to play")
  tab.finger_up()
  wait(2s)
  tab.press("escape")
  expect tab.is_visible("Intermission") and figures(tab).has("Beat 1")
  expect listed(tab) == ["Bell 6"]
}

test "of two fingers on the stage, only the newer throws" {
  set_time_limit(120s)
  tab = start_show(device: :phone)
  throw(tab, :kick, 4)
  wait_for_beat(tab, 2)
  touch_stage(tab, above(:bell, 6, :phone))
  touch_stage(tab, above(:hat, 2, :phone), finger: 2)
  wait_for_beat(tab, 3)
  tab.finger_up()
  expect listed(tab) == ["Kick 4"]
  wait_for_beat(tab, 4)
  tab.finger_up(finger: 2)
  expect listed(tab) == ["Kick 4", "Hi-hat 2"] and figures(tab).has("Drops 0 of 3")
}
