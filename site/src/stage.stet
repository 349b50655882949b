// The picture of the stage, and the pointer that aims and throws on it.
import ./balls { Balls }
import ./doubles { Opener }
import ./drummer { Drummer }
import ./drums { DrumKit }
import ./game
import ./layout { Layout, Point, narrow, stage_height, wide }
import ./next_ball { NextBall, Shout }
import ./presses { is_finger }
import ./scenery { Scenery }
import ./show { Aim, max_drops }
import ./staff { Staff }

data Finger {
  id: Int,
  aim: Aim,
  // The press that it may be the second half of, which can't be one that came after it landed.
  opener: Opener,
  // The aim to go back to if it is.
  earlier_aim: Aim,
}

var fit = layout_for_window()

task follow_window {
  loop {
    await Window.wait_for(["resize"])
    @fit = layout_for_window()
  }
}

// The styles make the same choice, by the window's orientation.
fn layout_for_window() -> Layout {
  (width, height) = Window.size()
  if width > height { wide } else { narrow }
}

fn would_throw(event: PointerEvent) -> Bool {
  game.takes_throws and not doubles.last_opener.is_doubled_by(event)
}

pub view Stage() {
  // A mouse throws as its button goes down. A finger can't aim without touching, so it throws as
  // it's lifted.
  var finger: Finger? = none

  // The newest finger aims. But one that may never throw waits here, and leaves the aim to another.
  var newcomer: Int? = none

  live scene = game.scene_in(@fit)
  live is_worried = game.is_playing
    and game.performance.is_under_way()
    and (game.performance.is_overloaded() or game.performance.drops == max_drops - 1)

  // A finger may have landed or moved during the pause.
  task catch_up_with_finger {
    run while game.takes_throws

    if @finger is some(finger) { game.take_aim(finger.aim) }
  }

  fn aim(event: PointerEvent) {
    if @finger is some(finger) and finger.id != event.id { return }
    target = @fit.aim_at(Point { x: event.x, y: event.y } * (@fit.width / event.width))
    if edit @finger is some(finger) { finger.aim = target }
    if game.takes_throws { game.take_aim(target) }
  }

  fn follow(event: PointerEvent) {
    earlier_aim = game.aim
    @finger = Finger { id: event.id, aim: earlier_aim, opener: doubles.last_opener, earlier_aim }
    aim(event)
  }

  fn press(event: PointerEvent) {
    if event.button != 0 { return }
    if is_finger(event) {
      if @finger is none or would_throw(event) { follow(event) } else { @newcomer = event.id }
    } else if would_throw(event) {
      @finger = none
      aim(event)
      game.let_go()
    }
  }

  fn lift(event: PointerEvent) {
    if @newcomer == event.id {
      @newcomer = none
      if would_throw(event) { follow(event) }
    }

    lifted = @finger else return
    if lifted.id != event.id { return }
    @finger = none
    if lifted.opener.is_doubled_by(event) {
      game.take_aim(lifted.earlier_aim)
    } else {
      game.let_go()
    }
  }

  <svg
    id="stage"
    class.playing={game.is_playing}
    class.upright={@fit == narrow}
    viewBox="0 0 {@fit.width} {stage_height}"
    role="img"
    tabindex="-1"
    aria-label="A drummer with {game.arms} arms, juggling {game.pattern.throws.size.with_noun("ball", "balls")}"
    on.pointermove={aim(event)}
    on.pointerdown={press(event)}
    on.pointerup={lift(event)}
    on.pointercancel={@finger = none}
  >
    <Scenery layout={@fit}/>
    if game.is_playing { <Staff scene={@scene}/> }
    <Drummer scene={@scene} is_worried={@is_worried}/>
    <DrumKit scene={@scene} aimed={if game.is_playing { game.aim.drum } else { none }}/>
    if game.is_playing { <NextBall scene={@scene}/> }
    <Balls scene={@scene} singled={game.singled} marked={game.marked}/>
    <Shout scene={@scene}/>
  </svg>
}
