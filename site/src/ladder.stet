// A juggler's ladder diagram, with a column for each hand and a rung for each coming beat.
import ./game
import ./pattern { Refusal }
import ./scene { whole }
import ./throws { Throw }

const width = 280.0
const left = 32.0
const top = 34.0
const rung_gap = 17.0
const rungs = 28

// The chart stops when the show does, so that the last clash stays in view.
live time = min(game.now, game.spilled_at?.ceil() else game.now)
live first_beat = whole(@time)
live beats = List.filled_by(rungs + 1, rung => @first_beat + rung)

live column_width = (width - left) / F64(game.arms)
live radius = min(@column_width * 0.42, 6.0)

fn x_of(hand: Int) -> F64 { left + (F64(hand) + 0.5) * @column_width }

fn y_of(beat: Int) -> F64 { F64(beat - @first_beat) * rung_gap }

pub view Ladder() {
  <figure>
    <figcaption>"Which hand catches on each beat"</figcaption>
    <svg
      viewBox="0 0 {width + 4.0} {top + F64(rungs) * rung_gap}"
      role="img"
      aria-label="A chart of the coming catches"
    >
      <rect class="now" y={top - 8.0} width={width} height="16" rx="8"/>
      <g transform="translate(0 {top - (@time - F64(@first_beat)) * rung_gap})">
        <Rungs/>
        for ball, throw in game.seen_throws key ball { <Route throw={throw}/> }
        for ball, throw in game.seen_throws key ball {
          <g class="caught"><Catches throw={throw}/></g>
        }
        <Proposal/>
      </g>
      <Hands/>
    </svg>
  </figure>
}

view Rungs() {
  for beat in @beats {
    <g class="rung" transform="translate(0 {y_of(beat)})">
      <line x1={left} x2={width}/>
      <text x={left - 6.0} y="4">"{beat}"</text>
    </g>
  }
}

view Hands() {
  <rect class="heading" width={width} height={top - 9.0}/>
  for hand in 0..game.arms {
    // The numbers of a crowd of hands only fit in two rows.
    <text class="hand" x={x_of(hand)} y={if game.arms > 14 and hand % 2 == 0 { 9 } else { 20 }}>
      "{hand + 1}"
    </text>
  }
}

// A line from each of a ball's catches to the next, which runs off both ends of the chart.
view Route(throw: Throw) {
  nearby = List.filled_by(rungs + 2 * throw.height, rung => @first_beat - throw.height + rung)
  stops = nearby.filter_map(beat => throw.catcher(beat).map(hand => "{x_of(hand)},{y_of(beat)}"))

  <polyline class="tone-{throw.drum.name}" points={stops.join(" ")}/>
}

view Catches(throw: Throw) {
  for beat in @beats {
    hand = throw.catcher(beat) else continue
    <circle class="tone-{throw.drum.name}" cx={x_of(hand)} cy={y_of(beat)} r={@radius}/>
  }
}

// A clash leaves the chart once it has passed, or once a call has taken the other catch away.
fn is_ahead(refusal: Refusal) -> Bool {
  refusal.beat >= @first_beat
    and game.seen_throws.any(throw => throw.catcher(refusal.beat) == refusal.hand)
}

// Rings show the catches of a ball that isn't in the pattern: the first of a show while it's being
// aimed, or one that has just been refused.
view Proposal() {
  if game.is_in_lobby { return }
  match game.attempt {
    none => <g class="proposed"><Catches throw={game.performance.planned(game.aim)}/></g>
    some(attempt) => if attempt.refusal is some(refusal) and is_ahead(refusal) {
      <g class="proposed"><Catches throw={attempt.throw}/></g>
      <path
        class="clash"
        transform="translate({x_of(refusal.hand)} {y_of(refusal.beat)})"
        d="M-9 -9 L9 9 M9 -9 L-9 9"
      />
    }
  }
}
