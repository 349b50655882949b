// The lines across the sky, one for each height. The coming beats slide along them toward a gate,
// and those on which a throw would join the pattern are lit.
import ./game
import ./layout { line_gap, line_y }
import ./scene { Scene }
import ./throws { Height, highest, lowest }

const gate_x = 112.0
const beat_width = 44.0

// The chorus line's label stops this far from the gate, so that it doesn't run into "Now".
const label_clearance = 72.0

const top = line_y(highest) - line_gap / 2.0
const bottom = line_y(lowest) + line_gap / 2.0

pub view Staff(scene: Scene) {
  live beats = ((scene.layout.width - gate_x) / beat_width).to_int_clamped(0, 32)
  live beat = game.performance.beat
  live is_open = game.performance.is_open(game.aim.height, @beat)

  <g class="staff">
    for height in lowest..=highest { <Line height={height} end={scene.layout.width - 16.0}/> }
    <rect
      class="gate"
      x={gate_x - beat_width / 2.0}
      y={top}
      width={beat_width}
      height={bottom - top}
      rx="22"
    />
    <text x={gate_x} y={bottom + 20.0}>"Now"</text>
    <text x="44" y={bottom + 20.0}>"Beats"</text>
    <g class="coming" transform="translate({gate_x + (F64(@beat) - scene.now) * beat_width} 0)">
      for height in lowest..=highest { <Lights height={height} beats={@beats}/> }
      <ChorusLine beats={@beats} now={scene.now}/>
    </g>
    <circle class="sight" class.open={@is_open} cx={gate_x} cy={line_y(game.aim.height)} r="20"/>
  </g>
}

view Line(height: Height, end: F64) {
  <g class="line" class.aimed={game.aim.height == height} transform="translate(0 {line_y(height)})">
    <line x1={gate_x + beat_width / 2.0} x2={end}/>
    <text class="height" x="44" y="8">"{height}"</text>
    if not game.pattern.throws.any(throw => throw.height == height) {
      <text class="star" x="68" y="5">"★"</text>
    }
  </g>
}

view Lights(height: Height, beats: Int) {
  live open = List
    .filled_by(beats, ahead => ahead)
    .filter(ahead => game.performance.is_open(height, game.performance.beat + ahead))

  <g class="lights" class.aimed={game.aim.height == height}>
    for ahead in @open {
      <circle
        cx={F64(ahead) * beat_width}
        cy={line_y(height)}
        r={if game.aim.height == height { 10 } else { 5 }}
      />
    }
  </g>
}

view ChorusLine(beats: Int, now: F64) {
  ahead = game.performance.next_chorus_on - game.performance.beat

  if ahead >= beats { return }

  is_last = game.performance.is_overloaded()
  from_gate = (F64(game.performance.next_chorus_on) - 0.5 - now) * beat_width

  <g class="chorus" class.last={is_last} transform="translate({(F64(ahead) - 0.5) * beat_width} 0)">
    <path d="M-3 {top} V{bottom} M3 {top} V{bottom}"/>
    // Keeping a ball can lift the curtain as late as the chorus's last beat but one.
    if ahead > 1 {
      <text x={max(label_clearance - from_gate, 0.0)} y={bottom + 20.0}>
        if is_last { "Curtain!" } else { "Chorus {game.performance.chorus + 1}" }
      </text>
    }
  </g>
}
