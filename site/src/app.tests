import test_tabs { css, open_tab, wait }
import ./pattern { Strike }

with test_tabs, Speaker = SilentSpeaker {}

type SilentSpeaker {}

SilentSpeaker is Speaker {
  fn wake(self) {}
  fn play(self, _strike: Strike, _at: F64) {}
  fn cancel(self) {}
}

test "the page opens on a drummer with eight arms and eight balls" {
  tab = open_tab("/")
  expect tab.count(css(".glove")) == 8 and tab.count(css(".juggled")) == 8
}

test "the house pattern is silent except while someone listens" {
  tab = open_tab("/")
  wait(1s)
  expect Speaker.play.calls.is_empty()
  tab.click("Listen")
  wait(1s)
  tab.click("Listen")
  strikes = Speaker.play.calls.size
  wait(1s)
  expect strikes > 0 and Speaker.play.calls.size == strikes
}
