// The page in windows of other sizes.
import test_tabs { BoundingBox, BrowserTab, css, wait }
import ./app
import ./playing {
  Device, SilentSpeaker, drop_three, follow_the_lights, news, start_show, throw, wait_for_beat,
}
import ./pressing { above, point_at_stage }
import ./speaker { Speaker }

with test_tabs, Speaker = SilentSpeaker {}

// Phones on their sides, small windows, tablets and upright phones.
const windows = [
  (568, 260),
  (640, 280),
  (667, 331),
  (844, 340),
  (640, 500),
  (800, 600),
  (1024, 700),
  (1210, 700),
  (768, 950),
  (360, 640),
]

fn expect_inside(tab: BrowserTab, inner: Str, outer: Str) {
  frame = tab.bounding_box(css(outer))
  for box in tab.bounding_boxes(css(inner)) {
    expect frame.x <= box.x and box.x + box.width <= frame.x + frame.width
    expect frame.y <= box.y and box.y + box.height <= frame.y + frame.height
  }
}

// Where the stage is in each window. The words under it mustn't be cut off to keep it there.
fn stages(tab: BrowserTab) -> List<BoundingBox> {
  var boxes = List<BoundingBox>()
  for (width, height) in windows {
    tab.resize(width, height)
    expect_inside(tab, ".prompter p", ".prompter")
    boxes.push(tab.bounding_box(css("#stage")))
  }

  boxes
}

test "in a small window, a mouse that's kept still throws at the same height after a refusal" {
  set_time_limit(120s)
  tab = start_show()
  tab.resize(800, 600)
  point_at_stage(tab, above(:kick, 4, :desktop))
  for beat in [1, 9, 11] {
    wait_for_beat(tab, beat)
    tab.pointer_down()
    tab.pointer_up()
  }

  expect news(tab) == "Kick joins in, every 4 beats."
}

test "the stage keeps still in every window, whatever is said under it" {
  set_time_limit(5m)
  tab = start_show(device: each(Device.all))
  first = stages(tab)

  // These bring a throw that joins, a refusal, a wait, a chorus with no room, and the finale.
  throw(tab, :kick, 2)
  expect stages(tab) == first
  wait_for_beat(tab, 3)
  throw(tab, :pan, 3)
  expect news(tab).starts_with("Refused!") and stages(tab) == first
  wait_for_beat(tab, 6)
  throw(tab, :hat, 2)
  for beat in [6, 9, 13] {
    wait_for_beat(tab, beat)
    tab.press("n")
    expect stages(tab) == first
  }
}

test "the chorus line's label stays clear of the gate's" {
  set_time_limit(120s)
  tab = start_show()
  throw(tab, :kick, 4)
  tab.press("n")
  wait_for_beat(tab, 3)
  wait(250ms)
  label = tab.bounding_box(css(".chorus text", text: "Chorus 2"))
  expect not label.overlaps(tab.bounding_box(css(".staff > text", text: "Now")))
}

test "a phone on its side can play again" {
  set_time_limit(120s)
  tab = start_show(device: :phone)
  tab.resize(640, 280)
  drop_three(tab)
  tab.tap("Play again")
  expect tab.count(css(".waiting")) == 2
}

test "the figures are in view in every window" {
  set_time_limit(120s)
  tab = start_show(device: :phone)
  for (width, height) in windows {
    tab.resize(width, height)
    figures = tab.bounding_box(css("aside dl"))
    expect figures.y + figures.height <= tab.bounding_box(css(".prompter")).y
    expect figures.y + figures.height <= tab.bounding_box(css(".roster")).y
  }
}

// A hover fails unless the pointer can get to its target.
fn reach_in_every_window(tab: BrowserTab, buttons: [Str]) {
  for (width, height) in windows {
    tab.resize(width, height)
    for button in buttons { expect tab.hover(button) succeeds }
  }
}

test "every button can be reached in every window" {
  set_time_limit(5m)
  tab = start_show(device: :phone)
  drop_three(tab)
  reach_in_every_window(tab, ["Play again", "Encore", "Copy link"])
  tab.click("Encore")
  reach_in_every_window(tab, ["Start the show", "Stop listening", "Copy link"])
  tab.click("Start the show")
  throw(tab, :kick, 4)
  reach_in_every_window(tab, ["Next chorus", "Pause", "Mute", "How to play"])
  tab.click("How to play")
  reach_in_every_window(tab, ["Got it"])
  tab.click("Got it")
  reach_in_every_window(tab, ["Carry on", "Start over"])
}

fn expect_in_window(tab: BrowserTab, target: Str, width: Int, height: Int) {
  box = tab.bounding_box(target)
  expect 0.0 <= box.x and box.x + box.width <= F64(width) + 0.5
  expect 0.0 <= box.y and box.y + box.height <= F64(height) + 0.5
}

test "a long list of balls can be reached in every window, with the stage in view" {
  set_time_limit(5m)
  tab = start_show(device: :phone)
  follow_the_lights(tab, 8)
  throw_count = tab.count(css(".roster li"))
  expect throw_count >= 7
  for (width, height) in windows {
    tab.resize(width, height)
    for place in [1, throw_count] {
      ball = css(".roster li:nth-child({place}) button")
      tab.hover(ball)
      expect_in_window(tab, ball, width, height)
      expect_in_window(tab, css("#stage"), width, height)
    }

    expect not tab.overflows_horizontally(css("html"))
  }
}

// It also tries the longest words that a call brings, beside a refusal.
test "a hint or a call moves neither the stage nor the list" {
  set_time_limit(5m)
  tab = start_show(device: each(Device.all))
  first = stages(tab)
  throw(tab, :pan, 4)
  wait_for_beat(tab, 4)
  throw(tab, :pan, 2)
  tab.press("n")
  wait_for_beat(tab, 7)
  throw(tab, :pan, 4)
  tab.press("n")
  wait_for_beat(tab, 9)
  tab.press("n")
  unmarked = tab.bounding_boxes(css(".roster button"))
  wait_for_beat(tab, 13)
  expect tab.count(css(".marked")) == 1 and tab.bounding_boxes(css(".roster button")) == unmarked

  throw(tab, :snare, 3)
  expect news(tab).ends_with("a steel pan ball.") and stages(tab) == first
  reach_in_every_window(tab, ["Call it back"])
  tab.tap("Call it back")
  expect tab.count(css(".returning")) == 1 and stages(tab) == first
}

test "the offer to keep a ball fits its entry, and moves nothing in the list" {
  set_time_limit(5m)
  tab = start_show(device: each(Device.all))
  throw(tab, :bell, 4)
  wait_for_beat(tab, 4)
  throw(tab, :hat, 2)
  for (width, height) in windows {
    tab.resize(width, height)
    entries = tab.bounding_boxes(css(".roster button"))
    tab.click("Call back the bell at height 4")
    expect tab.bounding_boxes(css(".roster button")) == entries
    expect_inside(tab, ".offer", ".keeps")
    tab.click("Keep the bell at height 4")
  }
}
