// The pointer on the stage. A mouse throws as its button goes down. A finger can't aim without
// touching, so it throws as it's lifted.
import ./doubles { OpenerPress }
import ./game
import ./layout { Layout, Point }
import ./presses { is_finger }
import ./show { Aim }

data Finger {
  id: Int,
  aim: Aim,
  // The last opener before it landed. It's never the second half of one that came later.
  opener: OpenerPress,
  // The aim to go back to if it's the second half of this one.
  earlier_aim: Aim,
}

// The finger that's aiming, which is the newest on the stage.
var finger: Finger? = none

// A newer finger that may never throw waits here, and leaves the aim to the other.
var newcomer: Int? = none

// A finger may have landed or moved during the pause.
task catch_up_with_finger {
  run while game.takes_throws

  if @finger is some(finger) { game.take_aim(finger.aim) }
}

pub fn pointer_move(event: PointerEvent, layout: Layout) {
  if @finger is some(finger) and finger.id != event.id { return }
  aim = layout.aim_at(Point { x: event.x, y: event.y } * (layout.width / event.width))
  if edit @finger is some(finger) { finger.aim = aim }
  if game.takes_throws { game.take_aim(aim) }
}

pub fn pointer_down(event: PointerEvent, layout: Layout) {
  if event.button != 0 { return }
  if is_finger(event) {
    if @finger is none or would_throw(event) { follow(event, layout) } else { @newcomer = event.id }
  } else if would_throw(event) {
    @finger = none
    pointer_move(event, layout)
    game.let_go()
  }
}

pub fn pointer_up(event: PointerEvent, layout: Layout) {
  if @newcomer == event.id {
    @newcomer = none
    if would_throw(event) { follow(event, layout) }
  }

  lifted = @finger else return
  if lifted.id != event.id { return }
  @finger = none
  if lifted.opener.is_doubled_by(event) { game.take_aim(lifted.earlier_aim) } else { game.let_go() }
}

pub fn pointer_cancel() { @finger = none }

fn would_throw(event: PointerEvent) -> Bool {
  game.takes_throws and not doubles.last_opener.is_doubled_by(event)
}

fn follow(event: PointerEvent, layout: Layout) {
  earlier_aim = game.aim
  @finger = Finger { id: event.id, aim: earlier_aim, opener: doubles.last_opener, earlier_aim }
  pointer_move(event, layout)
}
