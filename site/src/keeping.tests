// Keeping a ball that was called, on the page.
import test_tabs { BrowserTab, css, wait }
import ./app
import ./playing {
  SilentSpeaker, advice, aim, call_hat, call_kick, called, dots, figures, is_offered, keep_kick,
  listed, marked, news, opening_to, start_show, strikes_heard, throw, wait_for_beat,
}
import ./speaker { Speaker }

with test_tabs, Speaker = SilentSpeaker {}

fn link(tab: BrowserTab) -> Text? {
  tab.click("Copy link")
  (try tab.copied()).cut('=').1
}

test "pressing a called ball's entry keeps it, and it misses no strike" {
  set_time_limit(120s)
  tab = opening_to(6)
  tab.click(call_kick)
  wait_for_beat(tab, 8)
  expect listed(tab) == ["Keep Kick 4 K", "Hi-hat 2"]
  expect is_offered(tab, keep_kick) and not is_offered(tab, call_hat)
  tab.click(keep_kick)
  expect tab.count(css(".called, .keeps, .returning")) == 0
  expect is_offered(tab, call_kick) and is_offered(tab, call_hat)
  expect dots(tab, ".caught .tone-kick", 2) == [9, 17, 25, 33]
  wait_for_beat(tab, 9)
  expect tab.count(css(".waiting")) == 0 and figures(tab).has("Per strike +2")
  expect listed(tab) == ["Kick 4", "Hi-hat 2"]
  wait_for_beat(tab, 13)
  expect figures(tab).has("Applause 15")
  wait_for_beat(tab, 17)
  expect strikes_heard(except: :hat) == ["kick 4.00", "kick 8.00", "kick 12.00", "kick 16.00"]
}

fn expect_no_keeping(tab: BrowserTab) {
  expect listed(tab)[0] == "Kick 4" and not is_offered(tab, call_kick)
  tab.press("k")
  tab.fire_event(call_kick, "click")
  expect called(tab) == ["Kick 4"]
}

test "a ball can't be kept during a pause or once it's back" {
  tab = opening_to(6)
  tab.click(call_kick)
  wait_for_beat(tab, 7)
  expect is_offered(tab, keep_kick)
  tab.press("p")
  expect_no_keeping(tab)
  tab.press("p")
  expect is_offered(tab, keep_kick)
  wait_for_beat(tab, 9)
  tab.press("k")
  expect tab.count(css(".waiting")) == 1 and listed(tab) == ["Hi-hat 2"]
  wait_for_beat(tab, 13)
  expect figures(tab).has("Applause 10")
}

test "keeping is no longer offered once a throw has taken the ball's room" {
  set_time_limit(120s)
  tab = opening_to(33)
  tab.click(call_kick)
  wait_for_beat(tab, 35)
  expect is_offered(tab, keep_kick)
  throw(tab, :snare, 6)
  expect_no_keeping(tab)
  wait_for_beat(tab, 37)
  expect listed(tab) == ["Hi-hat 2", "Snare 6"] and figures(tab).has("Drops 0 of 3")
}

type Means = mouse | double_click | finger | enter | space | k

test "keeping by any means throws nothing, and the space bar then throws at once" {
  set_time_limit(120s)
  tab = opening_to(4)
  tab.press("n")
  wait_for_beat(tab, 5)
  tab.click(call_kick)
  wait_for_beat(tab, 7)
  aim(tab, :snare, 4)
  means = each(Means.mouse, Means.double_click, Means.finger, Means.enter, Means.space, Means.k)
  match means {
    :mouse => tab.click(keep_kick)
    :double_click => tab.double_click(keep_kick)
    :finger => tab.tap(keep_kick)
    :enter | :space | :k => {
      tab.press("tab")
      tab.press(means.name)
    }
  }

  expect listed(tab) == ["Kick 4", "Hi-hat 2"] and called(tab).is_empty()
  expect figures(tab).has("Drops 0 of 3")
  tab.press("space")
  expect news(tab) == "Snare joins in, every 4 beats."
}

test "a ball can be called, kept and called again on one beat" {
  tab = opening_to(6)
  for entry in [call_kick, keep_kick, call_kick] { tab.click(entry) }
  expect tab.texts(css(".returning")) == ["Kick 4 is coming back on beat 9."]
}

test "keeping a ball puts its clash back on the chart" {
  tab = opening_to(4)
  tab.press("n")
  wait_for_beat(tab, 9)
  throw(tab, :snare, 8)
  tab.click(call_kick)
  expect tab.count(css(".clash")) == 0
  tab.click(keep_kick)
  expect tab.count(css(".clash")) == 1
}

test "a ball can be called on the beat that another is kept" {
  tab = opening_to(9)
  tab.click(call_kick)
  expect tab.texts(css(".returning")) == ["Kick 4 is coming back on beat 13."]
  wait_for_beat(tab, 10)
  tab.press("k")
  tab.click(call_hat)
  wait_for_beat(tab, 12)
  expect tab.count(css(".waiting")) == 1 and listed(tab) == ["Kick 4"]
  expect figures(tab).has("Applause 12")
  wait(300ms)
  expect strikes_heard(except: :hat) == ["kick 4.00", "kick 8.00", "kick 12.00"]
}

test "keeping a ball lifts the curtain at once" {
  set_time_limit(120s)
  tab = opening_to(62)
  tab.click(call_hat)
  wait_for_beat(tab, 63)
  expect tab.texts(css(".chorus")) == ["Curtain!"] and news(tab) == "Hi-hat was called back."
  tab.press("k")
  expect tab.texts(css(".chorus")) == ["Chorus 3"]
  expect news(tab) == "Hi-hat joins in, every 2 beats." and tab.count(css(".returning")) == 0
  wait_for_beat(tab, 65)
  expect figures(tab).has("Chorus 3") and figures(tab).has("Applause 93")
  expect tab.count(css(".waiting")) == 2
}

test "keeping gives back no drop, and the player can hurry or throw at once" {
  set_time_limit(120s)
  tab = opening_to(33)
  tab.click(call_kick)
  throw(tab, :snare, 4)
  wait_for_beat(tab, 34)
  expect news(tab).starts_with("Refused!") and not tab.is_visible("Next chorus")
  tab.press("k")
  expect figures(tab).has("Drops 1 of 3") and tab.is_enabled("Next chorus")
  wait_for_beat(tab, 35)
  tab.press("space")
  expect news(tab) == "Snare joins in, every 4 beats."
}

test "a kept ball has its old place, and the hint, the lights and the link allow for it" {
  set_time_limit(5m)
  tab = opening_to(33)
  tab.click(call_kick)
  wait_for_beat(tab, 35)
  throw(tab, :snare, 4)
  wait_for_beat(tab, 36)
  tab.press("k")
  expect listed(tab) == ["Kick 4", "Hi-hat 2", "Snare 4"] and called(tab).is_empty()

  wait_for_beat(tab, 97)
  stuck = "Two balls are waiting, and nothing fits. Call back the hi-hat at height 2."
  expect figures(tab).has("Applause 171") and advice(tab) == stuck and marked(tab) == ["Hi-hat 2 B"]
  tab.press("b")
  expect tab.count(css(".lights circle")) > 0 and marked(tab).is_empty()
  tab.press("k")
  expect tab.count(css(".lights circle")) == 0
  expect advice(tab) == stuck and marked(tab) == ["Hi-hat 2 B"]

  wait(15s)
  expect figures(tab).has("Beat 128") and figures(tab).has("Applause 233")
  expect link(tab) == "kick.4.2.1_hat.2.2.4_snare.4.3.35"
}

test "the finale isn't announced while a ball is on its way back, and the encore has a kept one" {
  set_time_limit(5m)
  tab = opening_to(35)
  throw(tab, :snare, 4)
  wait_for_beat(tab, 126)
  tab.click(call_kick)
  expect tab.texts(css(".prompter p"))[1..]
    == ["Two balls are waiting, and nothing fits.", "Kick 4 is coming back on beat 129."]
  wait_for_beat(tab, 127)
  (is_kept, balls, pattern) =
    each((false, 2, "hat.2.2.4_snare.4.3.35"), (true, 3, "kick.4.2.1_hat.2.2.4_snare.4.3.35"))
  if is_kept { tab.press("k") }
  wait(3s)

  // This comes too late to make a difference.
  tab.press("k")
  expect figures(tab).has("Beat 128") and link(tab) == pattern
  tab.click("Encore")
  expect tab.count(css(".juggled")) == balls
}

test "the help explains keeping, and lists its key" {
  tab = start_show()
  tab.click("How to play")
  expect tab.has_text(css("dialog ol"), "Keep a called ball.")
  expect tab.has_text(css("dialog .keys"), "Keep the called ball")
  expect tab.texts(css("dialog .keys kbd")).has("K")
}
