@import "stet/look";

@palette { color: #9a6bff }

:root {
  --ink: #1b0f2e;
  --night: #140b24;
  --rule: #3a2959;
  --cream: #fff3df;
  --faded: #bfb0d6;
  --gold: #ffc94d;
  --alarm: #ff7a85;
  --font-heading: "Rockwell", "Bookman Old Style", Georgia, serif;
}

/* A ball has the color of its drum. */
.tone-kick { --tone: #ff6257 }
.tone-bass { --tone: #ff9f45 }
.tone-snare { --tone: #4db8ff }
.tone-conga { --tone: #8fdc5a }
.tone-hat { --tone: #ffe566 }
.tone-pan { --tone: #3fe0c5 }
.tone-bell { --tone: #e08cff }

body, .theater { background: var(--night); color: var(--cream) }

dialog { width: min(38rem, 94vw); background: var(--ink) }
dl.keys { display: block; columns: 14rem; column-gap: 2rem; margin: 1rem 0 }
dl.keys > * { break-inside: avoid }

button:not(.ghost, .primary) { background: var(--rule) }
button:not(.ghost, .primary):enabled:hover { background: #4c3774 }
button.primary { background: var(--gold); color: var(--ink); font-weight: 700 }
button.primary:hover { background: #ffdb85 }

/* A notice has dark words, which its button would inherit. */
#notices button { padding-inline: 0.6rem; color: var(--cream); text-decoration: none }

.theater {
  display: grid;
  grid-template:
    "stage panel" minmax(0, 1fr)
    "stage roster" auto
    "prompter roster" 4.5rem / minmax(0, 1fr) 20rem;
  height: 100dvh;
}

.stage {
  grid-area: stage;
  container-type: size;
  position: relative;
  display: grid;
  place-items: end center;
  overflow: clip;
  background: var(--ink);
}

/* A scalloped valance hangs along the top of the stage. */
.stage::after {
  content: "";
  position: absolute;
  inset: 0 0 auto;
  height: 3.4cqh;
  background: radial-gradient(52% 3.4cqh at top, #6d1830, #b02a45 84%, var(--gold) 86% 95%, #0000 98%) top / 10cqh 5cqh repeat-x;
  pointer-events: none;
}

/* With no list of balls, the panel takes its place. */
.theater:not(:has(.roster)) > aside { grid-row-end: roster }

/* The words under a small stage need the window's whole width. */
@media (max-width: 75rem) {
  .theater { grid-template-areas: "stage panel" "stage roster" "prompter prompter" }
}

@media (orientation: portrait) {
  .theater {
    grid-template:
      "title" auto
      "figures" auto
      "stage" max(20rem, min(100vw * 760 / 620, 100svh - 16.75rem))
      "roster" auto
      "prompter" auto
      "ladder" auto / minmax(0, 1fr);
    height: auto;
  }
}
