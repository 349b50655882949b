// Throws that join, throws that are refused, and the lights that tell them apart.
import test_tabs { BrowserTab, css, open_tab, wait }
import ./app
import ./playing {
  SilentSpeaker, aim, figures, follow_the_lights, news, start_show, strikes_heard, throw,
  wait_for_beat,
}
import ./speaker { Speaker }

with test_tabs, Speaker = SilentSpeaker {}

test "a show is still and silent until the first throw" {
  tab = open_tab("/")
  tab.click("Listen to this pattern")
  tab.click("Start the show")
  strikes = Speaker.play.calls.size
  wait(5s)
  expect figures(tab)
    == ["Applause 0", "Per strike +0", "Chorus 1", "Beat 1", "Tempo 150", "Drops 0 of 3"]
  expect tab.count(css(".glove")) == 2 and tab.count(css(".waiting")) == 2
  expect Speaker.play.calls.size == strikes
}

test "two throws interlock, and each drum sounds on just the beats when it's struck" {
  tab = start_show()
  throw(tab, :kick, 4)
  expect news(tab) == "Kick joins in, every 4 beats."
  wait_for_beat(tab, 4)
  throw(tab, :snare, 6)
  wait_for_beat(tab, 16)
  expect strikes_heard()
    == ["kick 4.00", "kick 8.00", "snare 9.00", "kick 12.00", "snare 15.00", "kick 16.00"]
  expect figures(tab)[..2] == ["Applause 11", "Per strike +2"]
}

test "a refusal names the first clashing beat, and the refused ball makes no sound" {
  tab = start_show()
  throw(tab, :kick, 4)
  wait_for_beat(tab, 4)

  // Hand 1 catches the kick on 5, 13, 21, 29 and 37, and would catch this on 7, 13 and 19.
  throw(tab, :snare, 3)
  expect news(tab) == "Refused! On beat 13, hand 1 already catches a kick ball."
  expect figures(tab).has("Drops 1 of 3") and tab.texts(css(".shout")) == ["Clash on beat 13!"]
  wait_for_beat(tab, 14)
  expect tab.count(css(".juggled")) == 1 and tab.count(css(".waiting")) == 1
  expect Speaker.play.calls.all(call => call.args.strike.drum == :kick)
}

test "a refusal names the ball that's in the way" {
  tab = start_show()
  throw(tab, :kick, 4)
  wait_for_beat(tab, 4)
  throw(tab, :hat, 2)
  tab.press("n")
  wait_for_beat(tab, 6)

  // Hand 1 catches the hi-hat on 6, 10 and 14, and would catch this on 8 and 14.
  throw(tab, :snare, 2)
  expect news(tab) == "Refused! On beat 14, hand 1 already catches a hi-hat ball."
}

// How many beats ahead each light on the aimed line is, for the next ten beats.
fn lights(tab: BrowserTab) -> List<Int> {
  List
    .filled_by(10, ahead => ahead)
    .filter(ahead => tab.count(css(".lights.aimed circle[cx='{44 * ahead}']")) == 1)
}

test "the lights are on the beats when a throw at that height would join" {
  tab = start_show()
  throw(tab, :kick, 4)

  // The next ball isn't in the hand until beat 3, and beat 9 would double the kick.
  expect lights(tab) == [2, 3, 4, 5, 6, 7, 9]
  wait_for_beat(tab, 3)
  aim(tab, :kick, 3)
  expect lights(tab).is_empty()
  aim(tab, :kick, 2)
  expect lights(tab) == [1, 3, 5, 7, 9] and tab.count(css(".sight.open")) == 0
  wait_for_beat(tab, 4)
  expect lights(tab) == [0, 2, 4, 6, 8] and tab.count(css(".sight.open")) == 1
}

test "a height loses its star once it's in the air" {
  tab = start_show()
  throw(tab, :kick, 4)
  expect tab.texts(css(".line")) == ["2★", "3★", "4", "5★", "6★", "7★", "8★"]
}

test "a player who follows the lights never drops a ball" {
  tab = start_show()
  follow_the_lights(tab, 8)
  expect figures(tab).has("Drops 0 of 3")
  expect tab.count(css(".juggled")) + tab.count(css(".waiting")) == 9
}
