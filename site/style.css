@import "stet/look";

@palette { color: #ffc94d }

:root {
  --ink: #1b0f2e;
  --night: #140b24;
  --rule: #3a2959;
  --cream: #fff3df;
  --faded: #bfb0d6;
  --gold: #ffc94d;
  --alarm: #ff7a85;
  --font-heading: "Rockwell", "Bookman Old Style", Georgia, serif;
}

/* A ball has the color of its drum. */
.tone-kick { --tone: #ff6257 }
.tone-bass { --tone: #ff9f45 }
.tone-snare { --tone: #4db8ff }
.tone-conga { --tone: #8fdc5a }
.tone-hat { --tone: #ffe566 }
.tone-pan { --tone: #3fe0c5 }
.tone-bell { --tone: #e08cff }

body { background: var(--night); color: var(--cream) }

.theater { display: grid; height: 100dvh }

.stage {
  container-type: size;
  display: grid;
  place-items: end center;
  overflow: hidden;
  background: var(--ink);
}

.stage > svg { width: min(100cqw, 100cqh * 1000 / 760); overflow: visible }
