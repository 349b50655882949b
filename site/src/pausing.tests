// Pausing a show, and carrying on.
import test_tabs { css, wait }
import ./app
import ./playing { SilentSpeaker, figures, start_show, throw, wait_for_beat }
import ./speaker { Speaker }

with test_tabs, Speaker = SilentSpeaker {}

test "a pause takes back a strike that's about to sound, and carrying on cues it again" {
  tab = start_show()
  throw(tab, :kick, 4)
  wait_for_beat(tab, 4)
  cancels = Speaker.cancel.calls.size
  tab.press("p")
  tab.press("n")
  wait(5s)
  expect Speaker.cancel.calls.size == cancels + 1 and Speaker.play.calls.size == 1
  expect figures(tab).has("Beat 4")
  tab.press("space")
  wait_for_beat(tab, 6)
  expect Speaker.play.calls.size == 2 and tab.count(css(".juggled")) == 1
}

test "leaving the tab or opening the help pauses the show" {
  tab = start_show()
  throw(tab, :kick, 4)
  tab.hide()
  tab.show()
  tab.click("Carry on")
  tab.click("How to play")
  wait(5s)
  tab.click("Got it")
  expect tab.is_visible("Intermission") and figures(tab).has("Beat 1")
}
