// The picture of the stage.
import ./aiming
import ./balls { Balls }
import ./drummer { Drummer }
import ./drums { DrumKit }
import ./game
import ./layout { Layout, narrow, stage_height, wide }
import ./next_ball { NextBall, Shout }
import ./scenery { Scenery }
import ./show { max_drops }
import ./staff { Staff }

var fit = layout_for_window()

task follow_window {
  loop {
    await Window.wait_for(["resize"])
    @fit = layout_for_window()
  }
}

// The styles make the same choice, by the window's orientation.
fn layout_for_window() -> Layout {
  (width, height) = Window.size()
  if width > height { wide } else { narrow }
}

pub view Stage() {
  live scene = game.scene_in(@fit)
  live is_worried = game.is_playing
    and game.performance.is_under_way()
    and (game.performance.is_overloaded() or game.performance.drops == max_drops - 1)

  <svg
    id="stage"
    class.playing={game.is_playing}
    class.upright={@fit == narrow}
    viewBox="0 0 {@fit.width} {stage_height}"
    role="img"
    tabindex="-1"
    aria-label="A drummer with {game.arms} arms, juggling {game.pattern.throws.size.with_noun("ball", "balls")}"
    on.pointermove={aiming.pointer_move(event, @fit)}
    on.pointerdown={aiming.pointer_down(event, @fit)}
    on.pointerup={aiming.pointer_up(event, @fit)}
    on.pointercancel={aiming.pointer_cancel()}
  >
    <Scenery layout={@fit}/>
    if game.is_playing { <Staff scene={@scene}/> }
    <Drummer scene={@scene} is_worried={@is_worried}/>
    <DrumKit scene={@scene} aimed={if game.is_playing { game.aim.drum } else { none }}/>
    if game.is_playing { <NextBall scene={@scene}/> }
    <Balls scene={@scene} singled={game.singled} marked={game.marked}/>
    <Shout scene={@scene}/>
  </svg>
}
