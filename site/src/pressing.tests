// Steps for the tests that press a spot in the window, whatever is there by then.
import test_tabs { BrowserTab, css, open_blank_tab }
import ./layout { Point }
import ./playing { throw_kick_and_hat, wait_for_beat }

// A desktop is pressed by a mouse, and a phone by a finger.
pub type Device = desktop | phone

pub fn open_on(device: Device) -> BrowserTab {
  tab = open_blank_tab()
  if device is :phone {
    tab.add_touch_screen()
    tab.resize(390, 664)
  }

  tab.visit("/")
  tab.set_frame_rate(12)
  tab
}

pub fn start_on(device: Device) -> BrowserTab {
  tab = open_on(device)
  tab.press_in("Start the show", "enter")
  tab
}

pub fn opening_on(device: Device, beat: Int) -> BrowserTab {
  tab = start_on(device)
  throw_kick_and_hat(tab)
  wait_for_beat(tab, beat)
  tab
}

pub fn middle_of(tab: BrowserTab, target: Str) -> Point {
  box = tab.bounding_box(target)
  Point { x: box.x + box.width / 2.0, y: box.y + box.height / 2.0 }
}

pub fn put_down(tab: BrowserTab, device: Device, spot: Point) {
  match device {
    :desktop => {
      tab.point_at(css("html"), spot.x, spot.y)
      tab.pointer_down()
    }
    :phone => tab.finger_down(css("html"), spot.x, spot.y)
  }
}

pub fn lift(tab: BrowserTab, device: Device) {
  match device {
    :desktop => tab.pointer_up()
    :phone => tab.finger_up()
  }
}

pub fn press_at(tab: BrowserTab, device: Device, spot: Point) {
  put_down(tab, device, spot)
  lift(tab, device)
}
