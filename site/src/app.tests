// The page's other tests are in a file for each subject, which README.md lists.
import test_tabs { becomes_true, css, open_tab }
import ./playing { SilentSpeaker, advice, news, open_page, wait_for_beat }

with test_tabs, Speaker = SilentSpeaker {}

test "the page opens on a drummer with eight arms and eight balls" {
  tab = open_tab("/")
  expect tab.count(css(".glove")) == 8 and tab.count(css(".juggled")) == 8
}

test "a first show goes as README.md says" {
  tab = open_page(:desktop)
  tab.press("enter")
  tab.press("space")
  expect news(tab) == "Kick joins in, every 4 beats."
  for _ in 0..2 { tab.press("right") }

  // Beat 9 is a gap between the lights.
  if each(false, true) {
    wait_for_beat(tab, 9)
    tab.press("space")
    expect news(tab).starts_with("Refused!")
  }

  expect becomes_true(2s, () => tab.count(css(".sight.open")) == 1)
  tab.press("space")
  expect news(tab) == "Snare joins in, every 4 beats."
  expect advice(tab) == "The next chorus brings another arm and another ball."
}
