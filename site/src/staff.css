text { fill: var(--faded); font-size: 16px; text-anchor: middle }
.height { font-size: 22px; font-weight: 700 }
.star { fill: var(--gold); font-size: 15px }
line { stroke: var(--cream); stroke-width: 1.5; opacity: 0.13 }
.aimed line { stroke-width: 2; opacity: 0.5 }
.aimed .height { fill: #fff; font-size: 28px }

.gate { fill: #ffffff14 }
.sight { fill: none; stroke: var(--faded); stroke-width: 2 }
.sight.open { fill: #ffc94d44; stroke: var(--gold); stroke-width: 4 }

.lights { fill: #d9bd8c }
.lights.aimed { fill: #fff; stroke: #ffc94d88; stroke-width: 7 }

.chorus { color: var(--cream) }
.chorus.last { color: var(--alarm) }
.chorus path { stroke: currentColor; stroke-width: 2 }
.chorus text { fill: currentColor; font-weight: 700 }
