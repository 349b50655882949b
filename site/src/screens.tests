// The page in windows of other sizes.
import test_tabs { css, wait }
import ./app
import ./playing { SilentSpeaker, news, start_show, wait_for_beat }
import ./speaker { Speaker }

with test_tabs, Speaker = SilentSpeaker {}

test "in a small window, a mouse that's kept still throws at the same height after a refusal" {
  set_time_limit(120s)
  tab = start_show()
  tab.resize(800, 600)
  wait(1s)
  tab.point_at(css("#stage"), 105.0, 232.0)
  for beat in [1, 9, 11] {
    wait_for_beat(tab, beat)
    tab.pointer_down()
    tab.pointer_up()
  }

  expect news(tab) == "Kick joins in, every 4 beats."
}
