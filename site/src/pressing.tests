// Steps for the tests that press a spot, on the stage or in the window.
import test_tabs { BrowserTab, css }
import ./kit { Drum }
import ./layout { Point }
import ./playing { Device, drop_three, open_page, opening_to, start_show, throw, wait_for_beat }

// A spot in the stage's picture, which is narrower on a phone. These figures don't come from
// layout.stet, so that a slip there can't move the tests' aim with it.
pub fn above(drum: Drum, height: Int, device: Device) -> Point {
  columns = match device {
    :desktop => [105.0, 237.0, 368.0, 500.0, 631.0, 763.0, 894.0]
    :phone => [79.0, 156.0, 233.0, 310.0, 387.0, 464.0, 541.0]
  }

  Point { x: columns[Int(drum)], y: 320.0 - 44.0 * F64(height - 2) }
}

// This aims at height 2, and is clear of any card.
pub fn on_drum(drum: Drum, device: Device) -> Point { Point { ..above(drum, 2, device), y: 600.0 } }

pub fn point_at_stage(tab: BrowserTab, spot: Point) { tab.point_at(css("#stage"), spot.x, spot.y) }

pub fn touch_stage(tab: BrowserTab, spot: Point, finger: Int = 1) {
  tab.finger_down(css("#stage"), spot.x, spot.y, finger: finger)
}

pub fn slide_on_stage(tab: BrowserTab, spot: Point) {
  tab.finger_move(css("#stage"), spot.x, spot.y)
}

// The steps from here on press a spot in the window, whatever is there by then.
pub fn middle_of(tab: BrowserTab, target: Str) -> Point {
  box = tab.bounding_box(target)
  Point { x: box.x + box.width / 2.0, y: box.y + box.height / 2.0 }
}

// A step measures from an element that can be pressed, which the page can't while the help is open.
fn locate(tab: BrowserTab, spot: Point) -> (Text, Point) {
  if tab.count(css("dialog")) == 0 { return (css("html"), spot) }
  box = tab.bounding_box(css("dialog"))
  (css("dialog"), spot - Point { x: box.x, y: box.y })
}

pub fn put_down(tab: BrowserTab, device: Device, spot: Point) {
  (target, offset) = locate(tab, spot)
  match device {
    :desktop => {
      tab.point_at(target, offset.x, offset.y)
      tab.pointer_down()
    }
    :phone => tab.finger_down(target, offset.x, offset.y)
  }
}

pub fn lift(tab: BrowserTab, device: Device) {
  match device {
    :desktop => tab.pointer_up()
    :phone => tab.finger_up()
  }
}

pub fn press_at(tab: BrowserTab, device: Device, spot: Point) {
  put_down(tab, device, spot)
  lift(tab, device)
}

// Every press that hurries, starts or carries on a show, or closes the help.
pub table Opener | label: Str {
  hurry          | "Next chorus"
  start          | "Start the show"
  play_again     | "Play again"
  start_over     | "Start over"
  carry_on       | "Carry on"
  got_it         | "Got it"
  backdrop       | ""
}

// Gives a page that's ready for that press, and the spot to press.
pub fn ready_for(opener: Opener, device: Device) -> (BrowserTab, Point) {
  tab = match opener {
    :start => open_page(device)
    :hurry => opening_to(8, device: device)
    else => start_show(device: device)
  }

  match opener {
    :start | :hurry => {}
    :play_again => drop_three(tab)
    :got_it | :backdrop => tab.press_in("How to play", "enter")
    :start_over | :carry_on => {
      throw(tab, :kick, 4)
      wait_for_beat(tab, 3)
      tab.press("p")
    }
  }

  if opener is not :backdrop {
    tab.hover(opener.label)
    return (tab, middle_of(tab, opener.label))
  }

  // The toolbar is under this corner of the backdrop.
  window = tab.bounding_box(css("html"))
  (tab, Point { x: window.width - 3.0, y: 30.0 })
}
