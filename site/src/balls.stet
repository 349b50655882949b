// The balls in the air.
import ./layout { Point }
import ./scene { Scene }
import ./throws { BallId }

const radius = 13.0
const trail_steps = 9
const trail_step_beats = 0.035

// One ball may be singled out from the list, and one marked by the hint.
pub view Balls(scene: Scene, singled: BallId?, marked: BallId?) {
  for number, throw in scene.pattern.throws key number {
    trail = List.filled_by(
      trail_steps,
      step => scene.ball_at(throw, scene.now - F64(step) * trail_step_beats).pair(),
    )
    at = scene.ball_at(throw, scene.now)

    <g
      class="juggled tone-{throw.drum.name}"
      class.called={throw.is_called()}
      class.faded={singled is not none and singled != throw.id()}
    >
      <path class="trail" d="M{trail.join(" L")}" stroke-width="6"/>
      <path class="trail" d="M{trail[..trail_steps / 2 + 1].join(" L")}" stroke-width="15"/>
      <Ball at={at}/>
      if marked == throw.id() {
        <circle class="mark" cx={at.x} cy={at.y} r={radius + 10.0}/>
      }
      if singled == throw.id() {
        <circle class="halo" cx={at.x} cy={at.y} r={radius + 18.0}/>
      }
    </g>
  }
}

// It takes its color from the element round it.
pub view Ball(at: Point) {
  <g class="ball" transform="translate({at.pair()})">
    <circle r={radius + 7.0} opacity="0.18"/>
    <circle class="body" r={radius} stroke="#1b0f2e" stroke-width="2"/>
    <circle cx="-4" cy="-5" r="3.5" fill="#fff" opacity="0.8"/>
  </g>
}
