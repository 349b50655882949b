// What a press is, and every time and distance by which the page judges one.
import page { Rect }
import ./layout { Point }

// For this long, a press may have been meant for what the page was showing before.
pub const doubt_ms = 500.0

// The halves of a double click or tap are at most this many pixels apart.
pub const double_reach = 50.0

// Two taps on a ball's entry in the list are a double tap if they come quicker than this.
pub const entry_double_tap_ms = 350.0

// A finger that strays further than this many pixels is swiping, much as a browser would judge.
pub const tap_reach = 15.0

// Its time is in milliseconds on the clock of the frames, and its place is in the window's pixels.
pub data Press { at: F64, place: Point }

pub fn Press.new(event: PointerEvent) -> Press {
  Press { at: event.time_stamp, place: Point { x: event.client_x, y: event.client_y } }
}

pub fn Press.distance_to(self, other: Press) -> F64 {
  (@place.x - other.place.x).hypot(@place.y - other.place.y)
}

// A mouse counts as its button goes down, and a finger or a pen as it's lifted.
pub fn is_finger(event: PointerEvent) -> Bool { event.touch or event.pen }

// A click that a key caused has no count, and no true place.
pub fn is_by_key(click: PointerEvent) -> Bool { click.click_count == 0 }

// Where a ball's entry was in the list, and when the ball came back and left it.
pub data Vacancy { since: F64, box: Rect }

// On a busy page, a press can be heard after a return that it came before. That one is late too.
pub fn Vacancy.is_fresh(self, at: F64) -> Bool { at - @since <= doubt_ms }

pub fn Vacancy.covers(self, press: Press) -> Bool {
  @is_fresh(press.at)
    and @box.x <= press.place.x <= @box.x + @box.width
    and @box.y <= press.place.y <= @box.y + @box.height
}
