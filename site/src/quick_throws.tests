// Throws that come just after a pause, or just after a press that could have been doubled.
import test_tabs { BrowserTab, css, wait }
import ./app
import ./layout { Point }
import ./playing { Device, SilentSpeaker, figures, listed, news, start_show, throw, wait_for_beat }
import ./pressing {
  Opener, above, lift, on_drum, point_at_stage, press_at, put_down, ready_for, touch_stage,
}
import ./speaker { Speaker }

with test_tabs, Speaker = SilentSpeaker {}

// The second chorus is beats 5 to 36, with two balls waiting, and height 4 is lit on beat 35.
fn hurried_kick_to(beat: Int, device: Device) -> BrowserTab {
  tab = start_show(device: device)
  throw(tab, :kick, 4)
  tab.press("n")
  wait_for_beat(tab, beat)
  tab
}

fn expect_show_saved(tab: BrowserTab) {
  expect news(tab) == "Snare joins in, every 4 beats."
  wait_for_beat(tab, 37)
  expect figures(tab).has("Chorus 3") and figures(tab).has("Applause 9")
}

test "a finger that lands just after Carry on throws when it's lifted" {
  set_time_limit(120s)
  tab = hurried_kick_to(32, :phone)
  tab.tap("Pause")
  tab.tap("Carry on")
  wait(200ms)
  touch_stage(tab, above(:snare, 4, :phone))
  wait_for_beat(tab, 35)
  tab.finger_up()
  expect_show_saved(tab)
}

test "a click just after P throws" {
  set_time_limit(120s)
  tab = hurried_kick_to(34, :desktop)
  wait(190ms)
  tab.press("p")
  tab.press("p")
  wait(250ms)
  point_at_stage(tab, above(:snare, 4, :desktop))
  tab.pointer_down()
  expect_show_saved(tab)
}

test "a throw joins at once after any press that can be doubled" {
  set_time_limit(5m)
  device = each(Device.all)
  opener = each(Opener.all)
  (tab, first) = ready_for(opener, device)
  press_at(tab, device, first)

  // Hurrying brings no ball until the next chorus, where height 4 is first lit on beat 11.
  if opener is :hurry { wait_for_beat(tab, 11) }

  // This is far from every button.
  spot = above(:bell, 4, device)
  if device is :desktop {
    point_at_stage(tab, spot)
    tab.pointer_down()
  } else {
    touch_stage(tab, spot)
  }

  lift(tab, device)
  expect news(tab) == "Bell joins in, every 4 beats."
}

// The ways in which a press can just miss being the second half of a double.
type Miss = beside | later | after_p | after_enter | held | slid

test "a press that just misses being half of a double throws" {
  set_time_limit(5m)
  (device, miss) = each(
    (Device.desktop, Miss.beside),
    (Device.desktop, Miss.later),
    (Device.desktop, Miss.after_p),
    (Device.desktop, Miss.after_enter),
    (Device.phone, Miss.beside),
    (Device.phone, Miss.later),
    (Device.phone, Miss.held),
    (Device.phone, Miss.slid),
  )
  (tab, spot) = ready_for(:carry_on, device)
  aside = spot + Point { x: -37.0, y: -37.0 }
  match miss {
    :after_p => tab.press("p")
    :after_enter => tab.press("enter")
    else => press_at(tab, device, spot)
  }

  if miss is :later { wait(501ms) }
  put_down(tab, device, if miss is :beside { aside } else { spot })
  if miss is :held { wait(501ms) }
  if miss is :slid { tab.finger_move(css("html"), aside.x, aside.y) }
  lift(tab, device)

  // The spot isn't always on a light, and a refusal is a throw too.
  expect listed(tab).size == 2 or figures(tab).has("Drops 1 of 3")
}

test "a finger that landed during a pause aims as the show goes on, and throws when it's lifted" {
  set_time_limit(120s)
  (tab, _) = ready_for(:carry_on, :phone)
  touch_stage(tab, on_drum(:bell, :phone))
  expect tab.texts(css(".aimed.drum")) == ["Kick"]
  tab.press("p")
  expect tab.texts(css(".aimed.drum")) == ["Bell"]
  wait_for_beat(tab, 4)
  tab.finger_up()
  expect news(tab) == "Bell joins in, every 2 beats."
}
