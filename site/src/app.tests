import test_tabs { BrowserTab, becomes_true, css, open_tab, wait }
import ./layout { Point, stage_height }
import ./link
import ./playing {
  SilentSpeaker, aim, dots, drop_three, figures, follow_the_lights, news, position, start_show,
  strikes_heard, throw, wait_for_beat,
}
import ./pressing { Opener, above, point_at_stage, ready_for, slide_on_stage, touch_stage }
import ./rehearsing { long_show }

with test_tabs, Speaker = SilentSpeaker {}

test "the page opens on a drummer with eight arms and eight balls" {
  tab = open_tab("/")
  expect tab.count(css(".glove")) == 8 and tab.count(css(".juggled")) == 8
}

test "the house pattern is silent except while someone listens" {
  tab = open_tab("/")
  wait(1s)
  expect Speaker.play.calls.is_empty()
  tab.click("Listen to this pattern")
  wait(1s)
  tab.click("Stop listening")
  strikes = Speaker.play.calls.size
  wait(1s)
  expect strikes > 0 and Speaker.play.calls.size == strikes
}

test "a show is still and silent until the first throw" {
  tab = open_tab("/")
  tab.click("Listen to this pattern")
  tab.click("Start the show")
  strikes = Speaker.play.calls.size
  wait(5s)
  expect figures(tab)
    == ["Applause 0", "Per strike +0", "Chorus 1", "Beat 1", "Tempo 150", "Drops 0 of 3"]
  expect tab.count(css(".glove")) == 2 and tab.count(css(".waiting")) == 2
  expect Speaker.play.calls.size == strikes
}

test "two throws interlock, and each drum sounds on just the beats when it's struck" {
  tab = start_show()
  throw(tab, :kick, 4)
  expect news(tab) == "Kick joins in, every 4 beats."
  wait_for_beat(tab, 4)
  throw(tab, :snare, 6)
  wait_for_beat(tab, 16)
  expect strikes_heard()
    == ["kick 4.00", "kick 8.00", "snare 9.00", "kick 12.00", "snare 15.00", "kick 16.00"]
  expect figures(tab)[..2] == ["Applause 11", "Per strike +2"]
}

test "a refusal names the first clashing beat, and the refused ball makes no sound" {
  tab = start_show()
  throw(tab, :kick, 4)
  wait_for_beat(tab, 4)

  // Hand 1 catches the kick on 5, 13, 21, 29 and 37, and would catch this on 7, 13 and 19.
  throw(tab, :snare, 3)
  expect news(tab) == "Refused! On beat 13, hand 1 already catches a kick ball."
  expect figures(tab).has("Drops 1 of 3") and tab.texts(css(".shout")) == ["Clash on beat 13!"]
  wait_for_beat(tab, 14)
  expect tab.count(css(".juggled")) == 1 and tab.count(css(".waiting")) == 1
  expect Speaker.play.calls.all(call => call.args.strike.drum == :kick)
}

test "the mouse aims, a right click throws nothing, and a double click throws one ball" {
  tab = start_show()
  wait(1s)
  point_at_stage(tab, above(:hat, 5, :desktop))
  tab.right_click(css("#stage"))
  expect tab.texts(css(".aimed.drum")) == ["Hi-hat"] and tab.count(css(".juggled")) == 0
  point_at_stage(tab, above(:hat, 5, :desktop))
  tab.double_click(css("#stage"))
  expect news(tab) == "Hi-hat joins in, every 5 beats."
  expect tab.count(css(".juggled")) == 1 and figures(tab).has("Drops 0 of 3")
}

test "the second chorus brings a third arm, a ball and a quicker tempo" {
  tab = start_show()
  throw(tab, :kick, 4)
  wait_for_beat(tab, 4)
  throw(tab, :hat, 2)
  wait_for_beat(tab, 32)
  expect tab.count(css(".glove")) == 2 and tab.count(css(".waiting")) == 0
  wait_for_beat(tab, 34)
  expect tab.count(css(".glove")) == 3 and tab.count(css(".waiting")) == 1
  expect figures(tab)[2..5] == ["Chorus 2", "Beat 34", "Tempo 158"]
}

test "a finger throws where it's lifted, and not if the touch is interrupted" {
  tab = start_show()
  wait(1s)
  touch_stage(tab, above(:kick, 4, :desktop))
  tab.cancel_touch()
  touch_stage(tab, above(:kick, 4, :desktop))
  slide_on_stage(tab, above(:snare, 7, :desktop))
  expect tab.count(css(".juggled")) == 0
  tab.finger_up()
  expect news(tab) == "Snare joins in, every 7 beats."
}

test "a finger throws even when it's lifted off the stage's edge" {
  tab = start_show()
  spot = above(:kick, 4, :desktop)
  touch_stage(tab, spot)
  slide_on_stage(tab, Point { ..spot, y: stage_height + 30.0 })
  tab.finger_up()
  expect news(tab) == "Kick joins in, every 2 beats."
}

test "during play, the toolbar and Next chorus take Enter, and Space on them throws" {
  tab = start_show()
  throw(tab, :kick, 4)
  wait_for_beat(tab, 3)
  button = each("Mute", "Next chorus")
  is_pressed = each(false, true)
  tab.press_in(button, if is_pressed { "enter" } else { "space" })
  expect (tab.attribute("Mute", "aria-pressed") == "true") == (is_pressed and button == "Mute")
  expect tab.is_disabled("Next chorus") == (is_pressed and button == "Next chorus")
  expect tab.count(css(".juggled")) == if is_pressed { 1 } else { 2 }
}

test "holding the space bar throws one ball" {
  tab = start_show()
  tab.key_down("space")
  wait_for_beat(tab, 4)
  tab.key_repeat("space")
  expect tab.count(css(".juggled")) == 1
}

test "a space bar that's still down as the show ends doesn't start another" {
  tab = start_show()
  throw(tab, :kick, 4)
  for beat in [3, 5] {
    wait_for_beat(tab, beat)
    throw(tab, :snare, 3)
  }

  wait_for_beat(tab, 8)
  tab.key_down("space")
  wait(3s)
  tab.key_repeat("space")
  tab.key_up("space")
  expect tab.is_visible("2 applause")
}

test "a card answers a new press of the space bar, and no key that was down before it came" {
  tab = start_show()
  throw(tab, :kick, 4)
  key = each("space", "enter", "up", "left", "n", "m")
  tab.key_down(key)
  if each(false, true) { tab.click("Pause") } else { wait(30s) }
  tab.key_repeat(key)
  tab.key_up(key)
  expect tab.count(css("section")) == 1

  tab.key_down("space")
  tab.key_repeat("space")
  tab.key_up("space")
  expect tab.count(css("section")) == 0
}

// How many beats ahead each light on the aimed line is, for the next ten beats.
fn lights(tab: BrowserTab) -> List<Int> {
  List
    .filled_by(10, ahead => ahead)
    .filter(ahead => tab.count(css(".lights.aimed circle[cx='{44 * ahead}']")) == 1)
}

test "the lights are on the beats when a throw at that height would join" {
  tab = start_show()
  throw(tab, :kick, 4)

  // The next ball isn't in the hand until beat 3, and beat 9 would double the kick.
  expect lights(tab) == [2, 3, 4, 5, 6, 7, 9]
  wait_for_beat(tab, 3)
  aim(tab, :kick, 3)
  expect lights(tab).is_empty()
  aim(tab, :kick, 2)
  expect lights(tab) == [1, 3, 5, 7, 9] and tab.count(css(".sight.open")) == 0
  wait_for_beat(tab, 4)
  expect lights(tab) == [0, 2, 4, 6, 8] and tab.count(css(".sight.open")) == 1
}

test "a height loses its star once it's in the air" {
  tab = start_show()
  throw(tab, :kick, 4)
  expect tab.texts(css(".line")) == ["2★", "3★", "4", "5★", "6★", "7★", "8★"]
}

test "a player with no room is told so, and can skip to the next chorus but not to the end" {
  tab = start_show()
  expect tab.is_disabled("Next chorus")
  throw(tab, :kick, 2)
  wait_for_beat(tab, 4)
  throw(tab, :hat, 2)
  tab.click("Next chorus")
  wait_for_beat(tab, 5)
  expect figures(tab).has("Chorus 2")
    and tab.has_text(css(".advice"), "Nothing fits in this chorus.")
  tab.press("n")
  expect tab.texts(css(".chorus")) == ["Chorus 3"]
  wait_for_beat(tab, 9)
  expect tab.has_text(css(".advice"), "Two balls are waiting!") and tab.is_disabled("Next chorus")
  tab.press("n")
  wait_for_beat(tab, 30)
  expect tab.texts(css(".chorus")) == ["Curtain!"]
}

test "the third drop ends the show, and the falling balls make no sound" {
  tab = start_show()
  drop_three(tab)
  expect tab.texts(css("section > :is(p, h2)")) == [
    "Three drops, and down it all came.",
    "2 applause",
    "1 chorus, 2 arms and 1 ball in the air",
    "★ Your best show yet ★",
  ]
  expect news(tab) == "Refused! On beat 29, hand 1 already catches a kick ball."
  expect Speaker.play.calls.size == 2 and tab.stored(:local, "best-applause") == "2"
}

test "a ball that was a beat from its drum as the show ended never sounds or rings it" {
  tab = start_show()
  throw(tab, :kick, 4)
  for beat in [3, 5, 7] {
    wait_for_beat(tab, beat)
    throw(tab, :snare, 3)
  }

  // The kick was struck on beat 4, and would have been again on 8.
  always(() => tab.count(css(".ringing")) == 0, () => wait(3s))
  expect tab.is_visible("1 applause") and Speaker.play.calls.size == 1
}

test "a show that only equals the best isn't a record" {
  tab = start_show()
  tab.store(:local, "best-applause", "2")
  drop_three(tab)
  expect tab.is_visible("2 applause") and tab.is_visible("Your best is 2.")
}

test "a best score that's damaged is beaten by any show, and replaced" {
  tab = start_show()
  tab.store(:local, "best-applause", "lots")
  if each(false, true) {
    tab.reload()
    tab.press_in("Start the show", "enter")
  }

  drop_three(tab)
  expect tab.is_visible("2 applause") and tab.is_visible("★ Your best show yet ★")
  expect tab.stored(:local, "best-applause") == "2"
}

test "another show starts afresh, and a worse one leaves the best alone" {
  tab = start_show()
  drop_three(tab)
  tab.store(:local, "best-applause", "1234")
  tab.click("Play again")
  expect figures(tab)
    == ["Applause 0", "Per strike +0", "Chorus 1", "Beat 1", "Tempo 150", "Drops 0 of 3"]
  drop_three(tab)
  expect tab.is_visible("Your best is 1,234.") and Speaker.play.calls.size == 4
}

test "the show ends when a chorus ends with two balls waiting" {
  tab = start_show()
  throw(tab, :kick, 4)
  tab.press("n")

  // The second chorus is beats 5 to 36, so the kick is struck nine times in all.
  wait(17s)
  expect tab.texts(css("section > :is(p, h2)"))[..3] == [
    "The chorus ended with two balls still waiting.",
    "9 applause",
    "2 choruses, 3 arms and 1 ball in the air",
  ]
  expect tab.texts(css(".prompter p")) == ["The curtain falls.", "The show is over."]
}

test "the ladder shows each hand's catches, and crosses out a clash" {
  tab = start_show()
  aim(tab, :kick, 5)
  expect dots(tab, ".proposed circle", 1) == [6, 16, 26]
  throw(tab, :kick, 4)
  wait_for_beat(tab, 4)
  throw(tab, :snare, 3)
  expect dots(tab, ".caught .tone-kick", 1) == [5, 13, 21, 29]
  expect dots(tab, ".caught .tone-kick", 2) == [9, 17, 25]
  expect dots(tab, ".proposed .tone-snare", 1) == [7, 13, 19, 25, 31]
  expect tab.texts(css(".rung"))[10] == "13"
  expect tab.attribute(css(".clash"), "transform") == "translate(94 170)"
}

test "a pause takes back a strike that's about to sound, and carrying on cues it again" {
  tab = start_show()
  throw(tab, :kick, 4)
  wait_for_beat(tab, 4)
  cancels = Speaker.cancel.calls.size
  tab.press("p")
  tab.press("n")
  wait(5s)
  expect Speaker.cancel.calls.size == cancels + 1 and Speaker.play.calls.size == 1
  expect figures(tab).has("Beat 4")
  tab.press("space")
  wait_for_beat(tab, 6)
  expect Speaker.play.calls.size == 2 and tab.count(css(".juggled")) == 1
}

test "leaving the tab or opening the help pauses the show" {
  tab = start_show()
  throw(tab, :kick, 4)
  tab.hide()
  tab.show()
  tab.click("Carry on")
  tab.click("How to play")
  wait(5s)
  tab.click("Got it")
  expect tab.is_visible("Intermission") and figures(tab).has("Beat 1")
}

test "a double click on a card's button doesn't throw a ball" {
  tab = start_show()
  tab.press("space")
  tab.click("Pause")
  tab.double_click("Start over")
  expect tab.count(css(".juggled")) == 0 and tab.count(css(".waiting")) == 2
}

test "a double click that closes the help doesn't throw a ball" {
  tab = start_show()
  wait(1s)
  tab.click("How to play")
  tab.double_click("Got it")
  expect tab.count(css(".juggled")) == 0
}

test "after any double click that uncovers the stage, it takes another click to throw" {
  set_time_limit(120s)
  opener = each(Opener.all.filter(opener => opener is not :hurry))
  (tab, _) = ready_for(opener, :desktop)

  // These put the second click on the stage, where a card's button already is.
  if opener is :start { tab.resize(390, 760) }
  if opener is :backdrop { tab.point_at(css("dialog"), -100.0, 100.0) }
  tab.double_click(if opener is :backdrop { css("dialog") } else { opener.label })
  balls = if opener is :carry_on { 1 } else { 0 }
  expect tab.count(css(".juggled")) == balls and figures(tab).has("Drops 0 of 3")
  wait(400ms)
  point_at_stage(tab, above(:kick, 4, :desktop))
  tab.pointer_down()
  expect tab.count(css(".juggled")) == balls + 1
}

test "a muted show goes on in silence" {
  tab = start_show()
  tab.click("Mute")
  throw(tab, :kick, 4)
  wait_for_beat(tab, 10)
  expect Speaker.play.calls.is_empty() and figures(tab).has("Applause 2")
  tab.press("m")
  wait_for_beat(tab, 13)
  expect Speaker.play.calls.size == 1
}

test "asking to listen lifts a mute" {
  tab = open_tab("/")
  tab.click("Mute")
  tab.click("Listen to this pattern")
  wait(1s)
  expect not Speaker.play.calls.is_empty()
}

test "an encore plays the finished pattern for as long as anyone likes" {
  tab = start_show()
  drop_three(tab)
  tab.click("Encore")
  wait(16s)
  expect tab.count(css(".glove")) == 2 and Speaker.play.calls.size == 2 + 10
  expect tab.stored(:local, "best-applause") == "2"
}

test "a copied link shows the pattern to a friend" {
  tab = start_show()
  drop_three(tab)
  tab.click("Copy link")
  expect tab.copied() is some(address) and address.ends_with("/?pattern=kick.4.2.1")
  friend = open_tab("/?pattern=kick.4.2.1", browser: "friend")
  expect news(friend) == "Someone built this pattern for you to hear."
  expect friend.name_of(css("#stage")) == "A drummer with 2 arms, juggling 1 ball"
}

test "a notice says that the link was copied, and dismissing it leaves the card" {
  tab = start_show()
  drop_three(tab)
  tab.click("Copy link")
  expect tab.is_visible("Copied a link to your pattern.")
  tab.click("Dismiss")
  expect becomes_true(1s, () => not tab.is_visible("Copied a link to your pattern."))
  expect tab.is_visible("2 applause")
}

test "no click or key of the game changes a pattern that's being listened to" {
  set_time_limit(120s)
  tab = open_tab("/?pattern=kick.4.2.1_hat.2.2.4")
  tab.click("Listen to this pattern")
  point_at_stage(tab, above(:snare, 4, :desktop))
  tab.pointer_down()
  tab.pointer_up()
  for key in ["n", "b", "k", "p"] { tab.press(key) }
  expect tab.name_of(css("#stage")) == "A drummer with 2 arms, juggling 2 balls"
  expect tab.count(css("section")) == 0 and tab.is_visible("Stop listening")
}

test "a copied link has each chorus's balls, with the hands that there were then" {
  tab = start_show()
  throw(tab, :kick, 4)
  wait_for_beat(tab, 3)
  throw(tab, :bell, 8)
  tab.press("n")
  wait_for_beat(tab, 6)
  throw(tab, :pan, 2)
  tab.press("n")
  wait_for_beat(tab, 9)
  tab.press("n")
  wait(16s)
  tab.click("Copy link")
  expect tab.copied()?.cut('?').1 == "pattern=kick.4.2.1_bell.8.2.3_pan.2.3.6"
}

test "a long show's link plays every one of its balls" {
  pattern = long_show().pattern
  friend = open_tab("/?pattern={link.encode(pattern) else panic("it has a link")}")
  friend.set_frame_rate(10)
  expect friend.name_of(css("#stage")) == "A drummer with 68 arms, juggling 68 balls"
  friend.click("Listen to this pattern")
  wait(2s)

  // The page opens on beat 1840, with the last throw. Each ball is struck once in eight beats.
  strikes = List.filled_by(8, ahead => 1840 + ahead).flat_map(beat => pattern.strikes(beat))
  expect Speaker.play.calls.map(call => call.args.strike)[..68] == strikes
}

test "a link whose throws clash is turned away" {
  tab = open_tab("/?pattern=kick.4.2.1_hat.4.2.9")
  expect news(tab) == "That link’s pattern can’t be juggled, so here’s the house’s."
}

test "a player who follows the lights never drops a ball" {
  tab = start_show()
  follow_the_lights(tab, 8)
  expect figures(tab).has("Drops 0 of 3")
  expect tab.count(css(".juggled")) + tab.count(css(".waiting")) == 9
}

test "on a phone, the stage and its advice fit the screen, and a finger hits its drum" {
  tab = start_show()
  tab.resize(390, 760)
  wait(1s)
  touch_stage(tab, above(:bell, 6, :phone))
  tab.finger_up()
  expect news(tab) == "Bell joins in, every 6 beats."
  advice = tab.bounding_box(css(".advice"))
  expect advice.y + advice.height <= 760.0 and not tab.overflows_horizontally(css("html"))
}

test "the guide leads to the aimed drum, which rings before the next hand catches" {
  tab = start_show()
  aim(tab, :conga, 6)
  expect tab.attribute(css(".flight"), "d") is some(path) and path.ends_with(" 500.0 648.0")
  tab.press("space")
  expect tab.count(css(".guide")) == 0

  // The strike comes after five beats of 400 ms, and the catch after six.
  wait(1900ms)
  expect tab.count(css(".ringing")) == 0
  wait(300ms)
  expect tab.texts(css(".ringing")) == ["Conga"]
  wait(380ms)
  expect tab.texts(css(".catching")) == ["1"]
}

test "a ball is drawn on its drum when the drum rings" {
  tab = start_show()
  tab.set_frame_rate(60)
  throw(tab, :conga, 2)
  while tab.count(css(".ringing")) == 0 { wait(10ms) }
  (x, y) = position(tab, ".juggled .ball")
  expect (x - 500.0).hypot(y - 648.0) < 25.0
}

test "the lights and the chorus line slide toward the gate" {
  tab = start_show()
  throw(tab, :kick, 4)
  tab.press("n")
  wait_for_beat(tab, 3)

  // The gate is at 112, and a beat is 44 wide. The chorus ends between beats 4 and 5.
  expect 122.0 < position(tab, ".coming").0 <= 134.0
  expect position(tab, ".chorus").0 == 66.0
}

test "a refusal names the ball that's in the way" {
  tab = start_show()
  throw(tab, :kick, 4)
  wait_for_beat(tab, 4)
  throw(tab, :hat, 2)
  tab.press("n")
  wait_for_beat(tab, 6)

  // Hand 1 catches the hi-hat on 6, 10 and 14, and would catch this on 8 and 14.
  throw(tab, :snare, 2)
  expect news(tab) == "Refused! On beat 14, hand 1 already catches a hi-hat ball."
}
