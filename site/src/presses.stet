// What a press is, and every time and distance by which the page judges one.
//
// A press gets from the pointer to a move in game.stet by one of two routes:
// - On the stage, aiming.stet aims and throws.
// - On a button, it's a click, which second_finger.stet has the page send if the browser wouldn't.
//   clicks.stet lets that through or swallows it, and the button's handler makes the move. A ball's
//   entry asks entry_presses.stet first.
//
// On the way, doubles.stet says whether it's the second half of a double, and vacancies.stet
// whether it's a late try to keep a ball. Keys go through keys.stet.
import ./layout { Point }

// For this long, a press may have been meant for what the page was showing before.
pub const doubt_ms = 500.0

// The halves of a double click or tap are at most this many pixels apart.
pub const double_reach = 50.0

// Two taps on a ball's entry in the list are a double tap if they come quicker than this.
pub const entry_double_tap_ms = 350.0

// A finger that strays further than this many pixels is swiping, much as a browser would judge.
pub const tap_reach = 15.0

// Its time is in milliseconds on the clock of the frames, and its place is in the window's pixels.
pub data Press { at: F64, place: Point }

pub fn Press.new(event: PointerEvent) -> Press {
  Press { at: event.time_stamp, place: Point { x: event.client_x, y: event.client_y } }
}

pub fn Press.distance_to(self, other: Press) -> F64 {
  (@place.x - other.place.x).hypot(@place.y - other.place.y)
}

// A mouse counts as its button goes down, and a finger or a pen as it's lifted.
pub fn is_finger(event: PointerEvent) -> Bool { event.touch or event.pen }

// A click that a key caused has no count, and no true place.
pub fn is_by_key(click: PointerEvent) -> Bool { click.click_count == 0 }
