// The balls that are still to be thrown, and where the next one would go.
import ./balls { Ball }
import ./game
import ./layout { Point }
import ./scene { Scene, hop }

const floor_y = 742.0
const shout_beats = 4.0

// Spare balls wait on top of the hat, which is tilted. These are measured from the chest.
const perches = [
  Point { x: -15.0, y: -198.0 },
  Point { x: 11.0, y: -200.0 },
  Point { x: -41.0, y: -193.0 },
]

pub view NextBall(scene: Scene) {
  show = game.performance

  if show.has_ball_ready() {
    (flight, bounce) = scene.arcs(show.planned(game.aim), 0)
    <g class="guide tone-{game.aim.drum.name}">
      <path class="flight" d={flight.path()}/>
      <path d={bounce.path()} opacity="0.5"/>
    </g>
  }
  for place in 0..show.waiting {
    rest = if place == 0 { position(scene) } else { perch(scene, place - 1) }
    if place == show.waiting - 1
        and scene.landed is some(throw)
        and scene.landing_at(rest) is some(at) {
      <g class="waiting tone-{throw.drum.name}"><Ball at={at}/></g>
    } else if place == 0 {
      <g class="waiting tone-{game.aim.drum.name}"><Ball at={rest}/></g>
    } else {
      <g class="waiting spare"><Ball at={rest}/></g>
    }
  }
}

fn perch(scene: Scene, spare: Int) -> Point { scene.layout.chest() + perches[spare] }

// Between throws, a refused ball bounces off the floor and a spare one hops down from the hat.
fn position(scene: Scene) -> Point {
  hand = scene.hand(game.performance.arms - 1)
  attempt = game.attempt else return hand
  if game.performance.has_ball_ready() { return hand }
  progress = (scene.now - attempt.at) / (F64(game.performance.ready_on) - 0.5 - attempt.at)
  if attempt.refusal is none { return hop(perch(scene, 0), hand).at(progress) }
  fallen = 1.0 - (2.0 * progress - 1.0).abs()
  hand + Point { y: (floor_y - hand.y) * fallen * fallen }
}

// The player is watching the stage, so a refusal is called out there as well as under it.
pub view Shout(scene: Scene) {
  attempt = game.attempt else return
  refusal = attempt.refusal else return
  beats_left = attempt.at + shout_beats - scene.now

  if beats_left > 0.0 {
    <text class="shout" x={scene.layout.width / 2.0} y="412" opacity={min(beats_left, 1.0)}>
      "Clash on beat {refusal.beat}!"
    </text>
  }
}
