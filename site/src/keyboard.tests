// Which keys act on the stage, and which on a button or a card.
import test_tabs { css, wait }
import ./app
import ./playing { SilentSpeaker, start_show, throw, wait_for_beat }
import ./speaker { Speaker }

with test_tabs, Speaker = SilentSpeaker {}

test "during play, the toolbar and Next chorus take Enter, and Space on them throws" {
  tab = start_show()
  throw(tab, :kick, 4)
  wait_for_beat(tab, 3)
  button = each("Mute", "Next chorus")
  is_pressed = each(false, true)
  tab.press_in(button, if is_pressed { "enter" } else { "space" })
  expect (tab.attribute("Mute", "aria-pressed") == "true") == (is_pressed and button == "Mute")
  expect tab.is_disabled("Next chorus") == (is_pressed and button == "Next chorus")
  expect tab.count(css(".juggled")) == if is_pressed { 1 } else { 2 }
}

test "holding the space bar throws one ball" {
  tab = start_show()
  tab.key_down("space")
  wait_for_beat(tab, 4)
  tab.key_repeat("space")
  expect tab.count(css(".juggled")) == 1
}

test "a space bar that's still down as the show ends doesn't start another" {
  tab = start_show()
  throw(tab, :kick, 4)
  for beat in [3, 5] {
    wait_for_beat(tab, beat)
    throw(tab, :snare, 3)
  }

  wait_for_beat(tab, 8)
  tab.key_down("space")
  wait(3s)
  tab.key_repeat("space")
  tab.key_up("space")
  expect tab.is_visible("2 applause")
}

test "a card answers a new press of the space bar, and no key that was down before it came" {
  tab = start_show()
  throw(tab, :kick, 4)
  key = each("space", "enter", "up", "left", "n", "m")
  tab.key_down(key)
  if each(false, true) { tab.click("Pause") } else { wait(30s) }
  tab.key_repeat(key)
  tab.key_up(key)
  expect tab.count(css("section")) == 1

  tab.key_down("space")
  tab.key_repeat("space")
  tab.key_up("space")
  expect tab.count(css("section")) == 0
}
