// The best score, which is kept in the browser.
import test_tabs
import ./app
import ./playing { SilentSpeaker, drop_three, figures, start_show }
import ./speaker { Speaker }

with test_tabs, Speaker = SilentSpeaker {}

test "a show that only equals the best isn't a record" {
  tab = start_show()
  tab.store(:local, "best-applause", "2")
  drop_three(tab)
  expect tab.is_visible("2 applause") and tab.is_visible("Your best is 2.")
}

test "a best score that's damaged is beaten by any show, and replaced" {
  tab = start_show()
  tab.store(:local, "best-applause", "lots")
  if each(false, true) {
    tab.reload()
    tab.press_in("Start the show", "enter")
  }

  drop_three(tab)
  expect tab.is_visible("2 applause") and tab.is_visible("★ Your best show yet ★")
  expect tab.stored(:local, "best-applause") == "2"
}

test "another show starts afresh, and a worse one leaves the best alone" {
  tab = start_show()
  drop_three(tab)
  tab.store(:local, "best-applause", "1234")
  tab.click("Play again")
  expect figures(tab)
    == ["Applause 0", "Per strike +0", "Chorus 1", "Beat 1", "Tempo 150", "Drops 0 of 3"]
  drop_three(tab)
  expect tab.is_visible("Your best is 1,234.") and Speaker.play.calls.size == 4
}
