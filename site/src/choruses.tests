// How one chorus leads to the next, and how a show ends.
import test_tabs { css, wait }
import ./app
import ./playing { SilentSpeaker, drop_three, figures, news, start_show, throw, wait_for_beat }
import ./speaker { Speaker }

with test_tabs, Speaker = SilentSpeaker {}

test "the second chorus brings a third arm, a ball and a quicker tempo" {
  tab = start_show()
  throw(tab, :kick, 4)
  wait_for_beat(tab, 4)
  throw(tab, :hat, 2)
  wait_for_beat(tab, 32)
  expect tab.count(css(".glove")) == 2 and tab.count(css(".waiting")) == 0
  wait_for_beat(tab, 34)
  expect tab.count(css(".glove")) == 3 and tab.count(css(".waiting")) == 1
  expect figures(tab)[2..5] == ["Chorus 2", "Beat 34", "Tempo 158"]
}

test "a player with no room is told so, and can skip to the next chorus but not to the end" {
  tab = start_show()
  expect tab.is_disabled("Next chorus")
  throw(tab, :kick, 2)
  wait_for_beat(tab, 4)
  throw(tab, :hat, 2)
  tab.click("Next chorus")
  wait_for_beat(tab, 5)
  expect figures(tab).has("Chorus 2")
    and tab.has_text(css(".advice"), "Nothing fits in this chorus.")
  tab.press("n")
  expect tab.texts(css(".chorus")) == ["Chorus 3"]
  wait_for_beat(tab, 9)
  expect tab.has_text(css(".advice"), "Two balls are waiting!") and tab.is_disabled("Next chorus")
  tab.press("n")
  wait_for_beat(tab, 30)
  expect tab.texts(css(".chorus")) == ["Curtain!"]
}

test "the show ends when a chorus ends with two balls waiting" {
  tab = start_show()
  throw(tab, :kick, 4)
  tab.press("n")

  // The second chorus is beats 5 to 36, so the kick is struck nine times in all.
  wait(17s)
  expect tab.texts(css("section > :is(p, h2)"))[..3] == [
    "The chorus ended with two balls still waiting.",
    "9 applause",
    "2 choruses, 3 arms and 1 ball in the air",
  ]
  expect tab.texts(css(".prompter p")) == ["The curtain falls.", "The show is over."]
}

test "the third drop ends the show, and the falling balls make no sound" {
  tab = start_show()
  drop_three(tab)
  expect tab.texts(css("section > :is(p, h2)")) == [
    "Three drops, and down it all came.",
    "2 applause",
    "1 chorus, 2 arms and 1 ball in the air",
    "★ Your best show yet ★",
  ]
  expect news(tab) == "Refused! On beat 29, hand 1 already catches a kick ball."
  expect Speaker.play.calls.size == 2 and tab.stored(:local, "best-applause") == "2"
}
