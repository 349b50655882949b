// Calling a ball back, on the page.
import test_tabs { BrowserTab, becomes_true, css, wait }
import ./app
import ./playing {
  SilentSpeaker, advice, aim, call_hat, call_kick, call_snare, called, dots, figures, is_offered,
  listed, marked, news, opening_to, position, start_show, strikes_heard, three_balls_to, throw,
  wait_for_beat,
}
import ./speaker { Speaker }

with test_tabs, Speaker = SilentSpeaker {}

test "a called ball is heard once more, and can then be thrown at another drum" {
  set_time_limit(120s)
  tab = opening_to(6)
  expect listed(tab) == ["Kick 4", "Hi-hat 2"]
  tab.click(call_kick)
  wait_for_beat(tab, 8)
  expect figures(tab).has("Per strike +2") and tab.count(css(".waiting")) == 0
  expect tab.texts(css(".line"))[2] == "4"
  wait_for_beat(tab, 9)
  expect figures(tab).has("Per strike +1") and tab.count(css(".waiting")) == 1
  expect tab.texts(css(".line"))[2] == "4★" and listed(tab) == ["Hi-hat 2"]
  wait_for_beat(tab, 13)
  expect figures(tab).has("Applause 10")
  throw(tab, :snare, 6)
  expect listed(tab) == ["Hi-hat 2", "Snare 6"]
  wait_for_beat(tab, 25)
  expect strikes_heard(except: :hat) == ["kick 4.00", "kick 8.00", "snare 18.00", "snare 24.00"]
}

test "no ball can be called during a pause, while one is on its way back, or when it's alone" {
  tab = opening_to(9)
  tab.press("p")
  for ball in [call_kick, call_hat] {
    expect not is_offered(tab, ball)
    tab.fire_event(ball, "click")
  }

  tab.press("p")
  expect called(tab).is_empty() and is_offered(tab, call_hat) and tab.is_enabled("Next chorus")
  tab.click(call_kick)
  tab.press("n")
  for beat in [9, 12, 13] {
    wait_for_beat(tab, beat)
    expect not is_offered(tab, call_hat)
    tab.fire_event(call_hat, "click")
    expect called(tab) == if beat < 13 { ["Kick 4"] } else { List<Text>() }
  }

  expect figures(tab).has("Chorus 1") and tab.is_enabled("Next chorus")
}

type Means = mouse | double_click | finger | enter | space

test "a call by any means throws nothing, and the space bar then throws at once" {
  set_time_limit(120s)
  tab = opening_to(4)
  tab.press("n")
  wait_for_beat(tab, 7)
  aim(tab, :snare, 4)
  match each(Means.mouse, Means.double_click, Means.finger, Means.enter, Means.space) {
    :mouse => tab.click(call_kick)
    :double_click => tab.double_click(call_kick)
    :finger => tab.tap(call_kick)
    :enter => {
      tab.press("tab")
      tab.press("enter")
    }
    :space => {
      tab.press("tab")
      tab.press("space")
    }
  }

  expect called(tab) == ["Kick 4"] and listed(tab).size == 2 and figures(tab).has("Drops 0 of 3")
  tab.press("space")
  expect news(tab) == "Snare joins in, every 4 beats."
}

test "the space bar throws again after the keyboard leaves the list" {
  tab = opening_to(4)
  tab.press("n")
  wait_for_beat(tab, 7)
  aim(tab, :snare, 4)
  tab.press("tab")
  expect tab.is_focused(call_kick)
  tab.press(each("escape", "right"))
  tab.press("space")
  expect listed(tab).size == 3 and called(tab).is_empty()
}

test "a refusal still names a ball that has since come back" {
  set_time_limit(120s)
  tab = opening_to(33)
  tab.click(call_kick)
  throw(tab, :snare, 4)
  expect tab.texts(css(".returning")) == ["Kick 4 is coming back on beat 37."]
  for beat in [33, 40] {
    wait_for_beat(tab, beat)
    expect news(tab) == "Refused! On beat 37, hand 1 already catches a kick ball."
  }

  expect tab.count(css(".returning")) == 0
}

test "a ball that will be back before the chorus ends brings the curtain at once" {
  set_time_limit(120s)
  tab = opening_to(62)
  expect tab.texts(css(".chorus")) == ["Chorus 3"]
  tab.click(call_hat)
  expect tab.texts(css(".chorus")) == ["Curtain!"] and tab.count(css(".waiting")) == 1
  expect tab.texts(css(".prompter p")) == [
    "Hi-hat was called back.",
    "Two balls will be waiting! Throw one as a light reaches the ring.",
    "Hi-hat 2 is coming back on beat 64.",
  ]
  wait(4s)
  expect figures(tab).has("Beat 64")
    and tab.texts(css("section > :is(p, h2)"))[..2]
      == ["The chorus ended with two balls still waiting.", "90 applause"]
}

test "a ball that's back as the next chorus begins makes three waiting" {
  set_time_limit(120s)
  tab = opening_to(62)
  tab.click(call_kick)
  expect tab.texts(css(".chorus")) == ["Chorus 3"]
  wait_for_beat(tab, 65)
  expect figures(tab).has("Applause 92") and figures(tab).has("Chorus 3")
  expect advice(tab) == "Three balls are waiting! Throw two as lights reach the ring."
  expect tab.is_disabled("Next chorus")
  wait(15s)
  expect tab.is_visible("The chorus ended with three balls still waiting.")
}

test "the encore and the link leave out a ball that was on its way back" {
  set_time_limit(120s)
  tab = opening_to(33)
  throw(tab, :snare, 3)
  wait_for_beat(tab, 35)
  throw(tab, :snare, 3)
  wait_for_beat(tab, 37)
  tab.click(call_kick)
  throw(tab, :snare, 2)
  wait(3s)
  expect tab.texts(css(".prompter p"))
    == ["Refused! On beat 41, hand 2 already catches a kick ball.", "The show is over."]
  tab.click("Copy link")
  expect tab.copied()?.cut('?').1 == "pattern=hat.2.2.4"

  earlier = Speaker.play.calls.size
  tab.click("Encore")
  wait(4s)
  expect Speaker.play.calls[earlier..].map(call => call.args.strike.drum.name).join(" ")
    == "hat hat hat hat hat"
  expect tab.count(css(".juggled")) == 1
}

test "the marked ball saves a show, which ends later with four waiting" {
  set_time_limit(5m)
  tab = opening_to(35)
  throw(tab, :snare, 4)
  tab.press("b")
  expect called(tab).is_empty()
  wait_for_beat(tab, 97)
  expect marked(tab) == ["Hi-hat 2 B"]
  expect tab.count(css(".mark")) == 1 and tab.count(css(".tone-hat > .mark")) == 1
  expect advice(tab) == "Two balls are waiting, and nothing fits. Call back the hi-hat at height 2."

  tab.press("p")
  tab.press("b")
  expect marked(tab).is_empty() and called(tab).is_empty() and not tab.is_visible("Call it back")
  expect advice(tab) == "Two balls are waiting, and nothing fits. Carry on, and call one back."
  tab.press("p")
  tab.press("b")
  expect called(tab) == ["Hi-hat 2"] and marked(tab).is_empty()

  wait_for_beat(tab, 98)
  expect advice(tab).starts_with("Three balls are waiting!")
  throw(tab, :conga, 6)
  wait_for_beat(tab, 100)
  throw(tab, :bell, 6)
  wait_for_beat(tab, 129)
  expect figures(tab)[..3] == ["Applause 222", "Per strike +2", "Chorus 5"]
  expect tab.count(css(".waiting")) == 2 and marked(tab).is_empty()

  tab.click(call_kick)
  wait_for_beat(tab, 133)

  // The snare is where the kick has just been, so only a key can call it on this beat.
  tab.press_in(call_snare, "enter")
  wait_for_beat(tab, 135)
  expect listed(tab) == ["Conga 6", "Bell 6"]
  expect (tab.count(css(".juggled")), tab.count(css(".waiting"))) == (2, 4)
  for drum in ["conga", "bell"] {
    expect not is_offered(tab, "Call back the {drum} at height 6")
  }

  wait(12s)
  expect figures(tab).has("Beat 160")
    and tab.texts(css("section > :is(p, h2)"))[..2]
      == ["The chorus ended with four balls still waiting.", "239 applause"]
  tab.click("Copy link")
  expect tab.copied()?.cut('?').1 == "pattern=conga.6.5.98_bell.6.5.100"
}

test "a called ball looks different, and is drawn all the way to its last hand" {
  tab = opening_to(6)
  expect tab.count(css(".juggled.called")) == 0
  tab.click(call_kick)
  expect tab.count(css(".juggled.called")) == 1 and tab.count(css(".called.juggled.tone-kick")) == 1
  wait_for_beat(tab, 9)
  tab.set_frame_rate(60)

  // The count has moved on, but the kick's drum is still ringing and its catch is yet to come.
  expect tab.count(css(".juggled")) == 1 and tab.texts(css(".ringing")) == ["Kick"]
  expect dots(tab, ".caught .tone-kick", 2) == [9]
  expect position(tab, ".waiting.tone-kick .ball").0 < 650.0
  expect becomes_true(300ms, () => tab.texts(css(".catching")) == ["2"])
}

test "the chart and the lights allow for a call at once" {
  tab = opening_to(6)
  aim(tab, :kick, 4)
  expect tab.count(css(".lights circle")) == 0
  tab.click(call_kick)
  expect dots(tab, ".caught .tone-kick", 2) == [9]
  expect dots(tab, ".caught .tone-kick", 1).all(beat => beat < 9)

  // The first light is on beat 9, when there's a ball to throw.
  lit = [0, 1, 2, 3].map(ahead => tab.count(css(".lights.aimed circle[cx='{44 * ahead}']")))
  expect lit == [0, 0, 0, 1]
}

test "a call takes a clash off the chart, unless it's with the ball's last catch" {
  set_time_limit(120s)
  tab = opening_to(4)
  tab.press("n")
  wait_for_beat(tab, 9)
  (height, beat, crosses) = each((4, 13, 1), (8, 25, 0))
  throw(tab, :snare, height)
  expect news(tab).starts_with("Refused! On beat {beat},") and news(tab).ends_with("kick ball.")
  expect tab.count(css(".clash")) == 1
  tab.click(call_kick)
  expect tab.count(css(".clash")) == crosses
}

test "the hint's button calls the marked ball by any means, and throws nothing" {
  set_time_limit(120s)
  tab = three_balls_to(7)
  for beat in [9, 13] {
    tab.press("n")
    wait_for_beat(tab, beat)
  }

  expect marked(tab) == ["Hi-hat 2 B"]
  key = each("", "enter", "space")
  if key == "" { tab.click("Call it back") } else { tab.press_in("Call it back", key) }
  expect called(tab) == ["Hi-hat 2"] and figures(tab).has("Drops 0 of 3")
}

fn is_singled_out(tab: BrowserTab, drum: Str) -> Bool {
  tab.count(css(".halo")) == 1
    and tab.count(css(".tone-{drum}:not(.faded) > .halo")) == 1
    and tab.count(css(".faded")) == 1
}

test "the pointer or the keyboard singles a ball out, until it moves on or the ball is back" {
  tab = opening_to(6)
  expect tab.count(css(".halo, .faded")) == 0
  tab.hover(call_hat)
  expect is_singled_out(tab, "hat")
  tab.hover("Mute")
  expect tab.count(css(".halo, .faded")) == 0
  for drum in ["kick", "hat"] {
    tab.press("tab")
    expect is_singled_out(tab, drum)
  }

  tab.press("escape")
  expect tab.count(css(".halo, .faded")) == 0
  tab.click(call_hat)
  expect is_singled_out(tab, "hat")
  wait_for_beat(tab, 8)
  expect tab.count(css(".halo, .faded")) == 0
}

test "of two balls with one name, just the one that's clicked is called" {
  set_time_limit(120s)
  tab = start_show()
  throw(tab, :kick, 4)
  wait_for_beat(tab, 3)
  throw(tab, :kick, 4)
  expect listed(tab) == ["Kick 4", "Kick 4"]
  wait_for_beat(tab, 6)
  tab.click(css(".roster li:nth-child(2) button"))
  expect listed(tab) == ["Kick 4", "Keep Kick 4 K"]
  expect tab.texts(css(".returning")) == ["Kick 4 is coming back on beat 7."]
  wait_for_beat(tab, 13)
  expect listed(tab) == ["Kick 4"] and figures(tab).has("Applause 4")
}

test "an entry keeps the focus as an older ball leaves the list, and Space calls it at once" {
  set_time_limit(120s)
  tab = three_balls_to(9)
  tab.click(call_kick)
  tab.hover(css("#stage"))
  for _ in 0..3 { tab.press("tab") }
  wait_for_beat(tab, 13)
  expect listed(tab) == ["Hi-hat 2", "Snare 4"] and is_singled_out(tab, "snare")
  expect tab.is_focused(call_snare)
  tab.press("space")
  expect tab.texts(css(".returning")) == ["Snare 4 is coming back on beat 15."]
  expect listed(tab).size == 2 and figures(tab).has("Drops 0 of 3")
  wait_for_beat(tab, 16)
  expect listed(tab) == ["Hi-hat 2"] and tab.count(css(".waiting")) == 2
  expect figures(tab).has("Applause 20")
}

test "the help explains calling, and lists its key" {
  tab = start_show()
  tab.click("How to play")
  expect tab.has_text(css("dialog ol"), "Call a ball back.")
  expect tab.has_text(css("dialog .keys"), "Call the marked ball")
}
