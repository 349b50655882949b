// The picture of the stage, and the pointer that aims and throws on it.
import ./balls { Balls }
import ./doubles
import ./drummer { Drummer }
import ./drums { DrumKit }
import ./game
import ./layout { Layout, Point, narrow, stage_height, wide }
import ./next_ball { NextBall, Shout }
import ./presses { is_finger }
import ./scenery { Scenery }
import ./show { Aim, max_drops }
import ./staff { Staff }

// A finger on the stage, and the aim to go back to if it turns out to be half of a double tap.
data Finger { id: Int, earlier_aim: Aim }

var fit = layout_for_window()

task follow_window {
  loop {
    await Window.wait_for(["resize"])
    @fit = layout_for_window()
  }
}

// The styles make the same choice, by the window's orientation.
fn layout_for_window() -> Layout {
  (width, height) = Window.size()
  if width > height { wide } else { narrow }
}

pub view Stage() {
  // A mouse throws as its button goes down. A finger can't aim without touching, so it throws as
  // it's lifted.
  var finger: Finger? = none

  live scene = game.scene_in(@fit)
  live is_worried = game.is_playing
    and game.performance.is_under_way()
    and (game.performance.is_overloaded() or game.performance.drops == max_drops - 1)

  fn aim(event: PointerEvent) {
    if not game.takes_throws or (@finger is some(finger) and finger.id != event.id) { return }
    game.take_aim(@fit.aim_at(Point { x: event.x, y: event.y } * (@fit.width / event.width)))
  }

  fn press(event: PointerEvent) {
    if event.button != 0 or not game.takes_throws or game.take_stage.running { return }
    if not is_finger(event) and doubles.is_second_half(event) { return }
    @finger = if is_finger(event) { Finger { id: event.id, earlier_aim: game.aim } } else { none }
    aim(event)
    if @finger is none { game.let_go() }
  }

  fn lift(event: PointerEvent) {
    lifted = @finger else return
    if lifted.id != event.id { return }
    @finger = none
    if doubles.is_second_half(event) { game.take_aim(lifted.earlier_aim) } else { game.let_go() }
  }

  <svg
    id="stage"
    class.playing={game.is_playing}
    class.upright={@fit == narrow}
    viewBox="0 0 {@fit.width} {stage_height}"
    role="img"
    tabindex="-1"
    aria-label="A drummer with {game.arms} arms, juggling {game.pattern.throws.size.with_noun("ball", "balls")}"
    on.pointermove={aim(event)}
    on.pointerdown={press(event)}
    on.pointerup={lift(event)}
    on.pointercancel={@finger = none}
  >
    <Scenery layout={@fit}/>
    if game.is_playing { <Staff scene={@scene}/> }
    <Drummer scene={@scene} is_worried={@is_worried}/>
    <DrumKit scene={@scene} aimed={if game.is_playing { game.aim.drum } else { none }}/>
    if game.is_playing { <NextBall scene={@scene}/> }
    <Balls scene={@scene} singled={game.singled} marked={game.marked}/>
    <Shout scene={@scene}/>
  </svg>
}
