// The drum kit. Each drum is drawn with the spot that's struck at 0, 0.
import ./kit { Drum }
import ./scene { Scene }

pub view DrumKit(scene: Scene, aimed: Drum?) {
  size = min(scene.layout.column_width() / 116.0, 1.0)

  for drum in Drum.all {
    ringing = scene.ringing(drum)
    squash = 0.1 * ringing * ringing
    <g
      class="drum tone-{drum.name}"
      class.ringing={ringing > 0.0}
      class.aimed={aimed == drum}
      transform="translate({scene.layout.drum(drum).pair()})"
    >
      <g transform="scale({size})">
        <ellipse class="shadow" cy="68" rx="56" ry="12"/>
        <g
          class="shape"
          transform="translate(0 {68.0 * squash}) scale({1.0 + squash} {1.0 - squash})"
        >
          <Shape drum={drum}/>
        </g>
        <ellipse
          class="ripple"
          rx={90.0 - 55.0 * ringing}
          ry={28.0 - 18.0 * ringing}
          opacity={ringing}
        />
      </g>
      <text y={76.0 * size + 21.0}>{drum.label}</text>
    </g>
  }
}

view Shape(drum: Drum) {
  match drum {
    :kick => {
      <path class="shell" d="M-54 0 V58 A54 14 0 0 0 54 58 V0 Z"/>
      <path class="cord" d="M-50 8 L-38 64 L-25 14 L-12 68 L0 16 L12 68 L25 14 L38 64 L50 8"/>
      <ellipse class="skin" rx="54" ry="14"/>
    }
    :bass => {
      <path class="stand" d="M-40 68 L-24 40 M40 68 L24 40"/>
      <rect class="shell" x="-52" y="-3" width="100" height="50" rx="14"/>
      <ellipse class="skin" cx="40" cy="22" rx="13" ry="25"/>
      <ellipse class="shell" cx="40" cy="22" rx="5" ry="12"/>
      <path d="M-38 14 H14 M-38 9 V19 M14 9 V19" stroke-width="5"/>
    }
    :snare => {
      <path class="stand" d="M0 36 V54 L-26 70 M0 54 L26 70"/>
      <path class="shell" d="M-48 0 V28 A48 12 0 0 0 48 28 V0 Z"/>
      <path class="cord" d="M-38 10 V33 M-14 14 V37 M14 14 V37 M38 10 V33"/>
      <ellipse class="skin" rx="48" ry="12"/>
    }
    :conga => {
      <path class="shell" d="M-36 0 Q-48 26 -26 66 A26 7 0 0 0 26 66 Q48 26 36 0 Z"/>
      <path class="cord" d="M-37 20 Q0 36 37 20 M-31 47 Q0 61 31 47"/>
      <ellipse class="skin" rx="36" ry="10"/>
    }
    :hat => {
      <path class="stand" d="M0 -14 V52 L-24 70 M0 52 L24 70"/>
      <ellipse class="shell" cy="13" rx="48" ry="10"/>
      <ellipse class="shell" cy="2" rx="48" ry="10"/>
      <path class="skin" d="M-12 2 Q0 -14 12 2 Q0 6 -12 2 Z"/>
    }
    :pan => {
      <path class="stand" d="M-46 8 L-40 68 M46 8 L40 68 M-41 56 H41"/>
      <path class="shell" d="M-48 0 V20 A48 15 0 0 0 48 20 V0 Z"/>
      <ellipse rx="48" ry="15" fill="#cdd6e6"/>
      for note, (x, y) in [(-29, 0), (0, -6), (0, 6), (29, 0)] key note {
        <ellipse cx={x} cy={y} rx="12" ry="4" fill="#94a3c0" stroke="none"/>
      }
    }
    :bell => {
      <path class="stand" d="M0 40 V68 M-26 68 H26"/>
      <path
        class="shell"
        d="M-40 46 Q-26 38 -25 20 Q-24 0 0 0 Q24 0 25 20 Q26 38 40 46 Q0 58 -40 46 Z"
      />
      <path class="cord" d="M-25 37 Q0 45 25 37 M-15 22 Q-14 11 -6 9"/>
    }
  }
}
