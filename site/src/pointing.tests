// Aiming and throwing with the mouse, or with one finger.
import test_tabs { css, wait }
import ./app
import ./layout { Point, stage_height }
import ./playing { SilentSpeaker, news, start_show }
import ./pressing { above, point_at_stage, slide_on_stage, touch_stage }
import ./speaker { Speaker }

with test_tabs, Speaker = SilentSpeaker {}

test "the mouse aims, and a right click throws nothing" {
  tab = start_show()
  point_at_stage(tab, above(:hat, 5, :desktop))
  tab.right_click(css("#stage"))
  expect tab.texts(css(".aimed.drum")) == ["Hi-hat"] and tab.count(css(".juggled")) == 0
}

test "a finger throws where it's lifted, and not if the touch is interrupted" {
  tab = start_show()
  touch_stage(tab, above(:kick, 4, :desktop))
  tab.cancel_touch()
  touch_stage(tab, above(:kick, 4, :desktop))
  slide_on_stage(tab, above(:snare, 7, :desktop))
  expect tab.count(css(".juggled")) == 0
  tab.finger_up()
  expect news(tab) == "Snare joins in, every 7 beats."
}

test "a finger throws even when it's lifted off the stage's edge" {
  tab = start_show()
  spot = above(:kick, 4, :desktop)
  touch_stage(tab, spot)
  slide_on_stage(tab, Point { ..spot, y: stage_height + 30.0 })
  tab.finger_up()
  expect news(tab) == "Kick joins in, every 2 beats."
}

test "on a phone, the stage and its advice fit the screen, and a finger hits its drum" {
  tab = start_show()
  tab.resize(390, 760)
  touch_stage(tab, above(:bell, 6, :phone))
  tab.finger_up()
  expect news(tab) == "Bell joins in, every 6 beats."
  advice = tab.bounding_box(css(".advice"))
  expect advice.y + advice.height <= 760.0 and not tab.overflows_horizontally(css("html"))
}
