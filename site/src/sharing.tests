// The encore, and links to a pattern.
import test_tabs { becomes_true, css, open_tab, wait }
import ./app
import ./link
import ./playing { SilentSpeaker, drop_three, news, start_show, throw, wait_for_beat }
import ./pressing { above, point_at_stage }
import ./rehearsing { long_show }
import ./speaker { Speaker }

with test_tabs, Speaker = SilentSpeaker {}

test "an encore plays the finished pattern for as long as anyone likes" {
  tab = start_show()
  drop_three(tab)
  tab.click("Encore")
  wait(16s)
  expect tab.count(css(".glove")) == 2 and Speaker.play.calls.size == 2 + 10
  expect tab.stored(:local, "best-applause") == "2"
}

test "a copied link shows the pattern to a friend" {
  tab = start_show()
  drop_three(tab)
  tab.click("Copy link")
  expect tab.copied() is some(address) and address.ends_with("/?pattern=kick.4.2.1")
  friend = open_tab("/?pattern=kick.4.2.1", browser: "friend")
  expect news(friend) == "Someone built this pattern for you to hear."
  expect friend.name_of(css("#stage")) == "A drummer with 2 arms, juggling 1 ball"
}

test "a notice says that the link was copied, and dismissing it leaves the card" {
  tab = start_show()
  drop_three(tab)
  tab.click("Copy link")
  expect tab.is_visible("Copied a link to your pattern.")
  tab.click("Dismiss")
  expect becomes_true(1s, () => not tab.is_visible("Copied a link to your pattern."))
  expect tab.is_visible("2 applause")
}

test "a copied link has each chorus's balls, with the hands that there were then" {
  tab = start_show()
  throw(tab, :kick, 4)
  wait_for_beat(tab, 3)
  throw(tab, :bell, 8)
  tab.press("n")
  wait_for_beat(tab, 6)
  throw(tab, :pan, 2)
  tab.press("n")
  wait_for_beat(tab, 9)
  tab.press("n")
  wait(16s)
  tab.click("Copy link")
  expect tab.copied()?.cut('?').1 == "pattern=kick.4.2.1_bell.8.2.3_pan.2.3.6"
}

test "a long show's link plays every one of its balls" {
  pattern = long_show().pattern
  friend = open_tab("/?pattern={link.encode(pattern) else panic("it has a link")}")
  friend.set_frame_rate(10)
  expect friend.name_of(css("#stage")) == "A drummer with 68 arms, juggling 68 balls"
  friend.click("Listen to this pattern")
  wait(2s)

  // The page opens on beat 1840, with the last throw. Each ball is struck once in eight beats.
  strikes = List.filled_by(8, ahead => 1840 + ahead).flat_map(beat => pattern.strikes(beat))
  expect Speaker.play.calls.map(call => call.args.strike)[..68] == strikes
}

test "a link whose throws clash is turned away" {
  tab = open_tab("/?pattern=kick.4.2.1_hat.4.2.9")
  expect news(tab) == "That link’s pattern can’t be juggled, so here’s the house’s."
}

test "no click or key of the game changes a pattern that's being listened to" {
  set_time_limit(120s)
  tab = open_tab("/?pattern=kick.4.2.1_hat.2.2.4")
  tab.click("Listen to this pattern")
  point_at_stage(tab, above(:snare, 4, :desktop))
  tab.pointer_down()
  tab.pointer_up()
  for key in ["n", "b", "k", "p"] { tab.press(key) }
  expect tab.name_of(css("#stage")) == "A drummer with 2 arms, juggling 2 balls"
  expect tab.count(css("section")) == 0 and tab.is_visible("Stop listening")
}
