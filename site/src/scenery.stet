// The theater behind the drummer. It's drawn well past the picture's edges, to fill any window.
import ./layout { Layout }

const ray_count = 18

pub view Scenery(layout: Layout) {
  <defs>
    <radialGradient id="spotlight">
      <stop offset="0" stop-color="#ffb45c" stop-opacity="0.6"/>
      <stop offset="0.45" stop-color="#d2436b" stop-opacity="0.24"/>
      <stop offset="1" stop-color="#d2436b" stop-opacity="0"/>
    </radialGradient>
    <radialGradient id="boards" cx="0.5" cy="0.05" r="0.3">
      <stop offset="0" stop-color="#8d4a30"/>
      <stop offset="1" stop-color="#2c1420"/>
    </radialGradient>
  </defs>
  <g transform="translate({layout.chest().pair()})">
    for ray in 0..ray_count {
      <path d="M0 0 L-175 -2000 H175 Z" fill="#251543" transform="rotate({ray * 360 / ray_count})"/>
    }
    <ellipse cy="-40" rx="620" ry="470" fill="url(#spotlight)"/>
    <ellipse cy="490" rx="1700" ry="400" fill="url(#boards)" stroke="#b8384c" stroke-width="8"/>
  </g>
}
