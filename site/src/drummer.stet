// The drummer, with however many arms.
import math { pi, tau }
import ./layout { Point, crowding, growth, side_of }
import ./scene { Scene }

pub view Drummer(scene: Scene, is_worried: Bool) {
  hands = scene.arms.ceil().to_int() else return
  nod = Point { y: -5.0 * (scene.now * pi).sin().abs() }

  for hand in reverse 0..hands { <Arm scene={scene} hand={hand}/> }
  <g transform="translate({scene.layout.chest().pair()})">
    <Body/>
    <g transform="translate({(Point { y: -88.0 } + nod).pair()})">
      <Head/>
      <Face gaze={gaze(scene)} is_worried={is_worried} is_dazed={scene.is_spilled()}/>
    </g>
  </g>
  for hand in reverse 0..hands { <Glove scene={scene} hand={hand}/> }
}

// The drummer keeps an eye on the newest ball.
fn gaze(scene: Scene) -> Point {
  throw = scene.pattern.throws.last() else return Point {}
  toward = scene.ball_at(throw, scene.now) - scene.layout.chest() + Point { y: 98.0 }
  toward * (6.0 / max(toward.x.hypot(toward.y), 60.0))
}

// A hand scoops through each catch, and is exactly in its place on the beat. At the end, it droops.
fn wrist(scene: Scene, hand: Int) -> Point {
  scoop = -9.0 * ((scene.since_catch(hand) else 0.0) * tau).sin()
  tired = ((scene.now - (scene.spilled_at else scene.now)) / 2.0).clamp(0.0, 1.0)
  droop = tired * 0.5 * (scene.layout.chest().y - scene.hand(hand).y)
  scene.hand(hand) + Point { y: 26.0 * limb_scale(scene, hand) + scoop + droop }
}

fn limb_scale(scene: Scene, hand: Int) -> F64 {
  growth(hand, scene.arms) * (1.0 - 0.28 * crowding(scene.arms))
}

view Arm(scene: Scene, hand: Int) {
  shoulder = scene.layout.chest() + Point { x: side_of(hand) * 30.0, y: -6.0 }
  end = wrist(scene, hand) + Point { y: 8.0 }
  elbow = Point { x: end.x - (end.x - shoulder.x) * 0.2, y: (shoulder.y + end.y) / 2.0 + 48.0 }
  sleeve = "M{shoulder.pair()} Q{elbow.pair()} {end.pair()}"
  thickness = 15.0 * limb_scale(scene, hand)

  <g fill="none">
    <path d={sleeve} stroke="#1b0f2e" stroke-width={thickness + 5.0}/>
    <path d={sleeve} stroke="#c9364d" stroke-width={thickness}/>
    <path d={sleeve} stroke="#f0cfae" stroke-width={thickness} stroke-dasharray="9 17"/>
  </g>
}

view Glove(scene: Scene, hand: Int) {
  <g
    class="glove"
    class.catching={scene.since_catch(hand) is some(time) and time >= 0.0}
    transform="translate({wrist(scene, hand).pair()}) scale({limb_scale(scene, hand)})"
  >
    <path
      transform="scale({side_of(hand)} 1)"
      d="M-13 13 Q-22 6 -28 -8 a5 5 0 0 1 9 -5 l6 7 l0 -12 a5 5 0 0 1 11 0 l1 5 l2 -9 a5 5 0 0 1 11 2 l-1 8 l5 -7 a5 5 0 0 1 10 5 Q22 6 13 13 Q0 21 -13 13 Z"
    />
    <text y="10">"{hand + 1}"</text>
  </g>
}

view Body() {
  <g stroke="#1b0f2e" stroke-width="3" stroke-linejoin="round">
    <path d="M-46 -26 Q0 -54 46 -26 Q70 40 56 112 Q0 132 -56 112 Q-70 40 -46 -26 Z" fill="#1f7f86"/>
    <path d="M-22 -37 L0 44 L22 -37 Z" fill="#fff3df"/>
    <path d="M0 -24 L-24 -36 V-10 L24 -36 V-10 Z" fill="#ffc94d"/>
    for y in [24, 48] {
      <circle cx="-26" cy={y} r="5" fill="#ffc94d"/>
      <circle cx="26" cy={y} r="5" fill="#ffc94d"/>
    }
  </g>
}

view Head() {
  <g stroke="#1b0f2e" stroke-width="3" stroke-linejoin="round">
    <ellipse cy="2" rx="59" ry="16" fill="#d9946a"/>
    <ellipse rx="49" ry="52" fill="#efb284"/>
    <g transform="rotate(-8)">
      <path d="M-27 -44 L-32 -92 Q0 -100 32 -92 L27 -44 Z" fill="#1f7f86"/>
      <path d="M-27 -44 L-29 -60 H29 L27 -44 Z" fill="#ffc94d"/>
      <rect x="-46" y="-48" width="92" height="10" rx="5" fill="#1f7f86"/>
    </g>
  </g>
}

view Face(gaze: Point, is_worried: Bool, is_dazed: Bool) {
  <g stroke="#1b0f2e" stroke-width="2.5" stroke-linecap="round" stroke-linejoin="round">
    for side in [-1, 1] {
      <g transform="translate({side * 17} -9)">
        <ellipse rx="13" ry="14" fill="#fff"/>
        if is_dazed {
          <path d="M-5 -5 L5 5 M5 -5 L-5 5"/>
        } else {
          <circle cx={gaze.x} cy={gaze.y} r="4.5" fill="#1b0f2e"/>
        }
      </g>
    }
    if is_worried or is_dazed {
      <ellipse cy="36" rx="8" ry="9" fill="#6d1830"/>
      <path d="M-32 -24 L-11 -32 M32 -24 L11 -32"/>
      <path d="M44 -30 q-10 16 0 18 q10 -2 0 -18 Z" fill="#9fe3ff" stroke-width="1.5"/>
    } else {
      <path d="M-17 26 Q0 58 17 26 Z" fill="#6d1830"/>
    }
    for side in [-1, 1] {
      <path
        transform="scale({side} 1)"
        d="M0 15 Q14 9 28 18 Q44 25 48 6 Q54 34 26 32 Q8 31 0 23 Z"
        fill="#3a1c24"
      />
    }
    <ellipse cy="10" rx="9" ry="8" fill="#e0795f"/>
  </g>
}
