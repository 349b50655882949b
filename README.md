# The Juggling Drummer

This is a rhythm game in a web page. A drummer plays only by juggling, and you throw him the balls.
Each one bounces off a drum and goes round his hands forever, so your throws pile up into a groove.
He grows an arm with every chorus, and the show lasts until his hands can't keep up. All of the
sound is synthesized in the page.

It's written in Stet, whose pages are experimental, and it has been tried only in Chromium.

## Your first show

You need Stet, and Node 22.15 or later. Run this in the project's folder:

    stet run --watch

1. Open http://127.0.0.1:8080, and press Enter to start the show. The drummer has two arms and two
   balls, and is aiming at the kick, at height 4.
2. Press Space to throw. The strip under the stage says "Kick joins in, every 4 beats." The count
   begins, and lights slide along the lines toward a ring on the left.
3. Press the right arrow twice, to aim at the snare.
4. Press Space as a light reaches the ring. The strip says "Snare joins in, every 4 beats." If you
   hit a gap between the lights, it says "Refused!" and names the clash, and you can try again.

Both drums now play by themselves, and the next chorus brings another arm and another ball.

You can also aim by pointing above a drum, and throw by clicking or by lifting your finger. The
arrow keys aim, Space throws, N ends the chorus early, P pauses and M mutes. B calls back the ball
that the hint has marked, and K keeps a ball that you've called.

## The rules

### Throwing

- **Aim** above a drum, at one of the lines. Its number, from 2 to 8, is how many beats the ball
  takes from hand to hand. The ball strikes the drum one beat before each catch.
- **A ball's round** starts from the newest hand, and then visits in order all the hands that the
  drummer had when you threw it. So every ball shares hands with every other, which is why more arms
  don't make it easy. The tuned drums sound a note for each hand, so a round is also a tune.
- **A hand catches at most one ball on any beat.** So when a ball is ready, a throw joins the
  pattern just if none of its catches would ever clash. It counts on the nearest beat, and holds up
  the next ball for two beats at most.
- **The lights** are on the beats when a throw at that height would join. A coming beat, of this
  chorus or the next, stays lit or dark until it has passed, unless you throw, call, keep or hurry.
- **A refused throw** costs one drop, and leaves the pattern as it was. The refusal names the first
  clashing beat, with the hand and the other ball.
- **Applause** comes only from strikes. Each earns a point for each different height in the air, and
  a star marks a height that isn't.

### Choruses

- **Each chorus** of 32 beats adds an arm and a ball to the two of each that he starts with.
- **The show ends** at the third drop, or when a chorus ends with two or more balls waiting. The
  stage says "Curtain!" when that's due.
- **"Nothing fits"** means that a ball is waiting, or will be back in this chorus, and no throw
  would join at any height on any beat that's left of it. Hold the ball then, since another arm
  changes what fits, or call one back.
- **Hurrying,** by N or "Next chorus", ends the chorus with its four-beat bar. It isn't offered
  while two or more balls are waiting, or one is on its way back.
- **After a show** you can hear its pattern again as an encore, or copy a link that plays it. Both
  leave out a ball that was on its way back. Your best score stays in your browser.

### Calling a ball back

- **Call** a ball from the list of those in the air, which has the oldest first. Click it, tap it,
  or reach it with Tab and press Enter or Space. Pointing at it, or reaching it, singles it out on
  the stage. An arrow key or Escape leaves the list, so that Space throws again.
- **There's no call** during a pause, after the show's end, while a ball is on its way back, with
  only one ball in the air, or with four waiting. Trying then does nothing. At any other time, any
  ball can be called.
- **The ball flies on** to its first catch after the nearest beat, by the hand that was due, and
  strikes its drum on the beat before. That catch can still refuse a throw, but the later ones block
  nothing from the moment of the call.
- **From the beat of that catch it's waiting,** like any other ball, and no longer counts for
  applause or stars. So a ball that's back on a chorus's first beat doesn't end the chorus before.
- **A hint** marks a ball when two or more are waiting, nothing fits and a call is allowed. It's the
  one whose call would leave the most lights in the rest of the chorus, at all heights, and the
  oldest on a tie, even at none. B calls it, and so does "Call it back" under the stage. A pause
  hides the mark, and the strip then says to carry on and call a ball.
- **The strip never announces the finale** while a ball is on its way back, though it still says
  when nothing fits.

### Keeping a called ball

- **Keep** a ball that's on its way back by pressing its entry in the list, which then says "Keep",
  or by K. That counts on the nearest beat.
- **There's no keeping** during a pause, from the beat of the last catch, after the show's end, or
  once a ball has joined that the kept one would ever clash with. It isn't offered then, trying does
  nothing, and the ball stays called. At any other time it can be kept.
- **A kept ball is as if it had never been called.** It has the same drum, beats, hands and place in
  the list, misses no strike, and is in the encore and the link. Any ball can be called at once,
  even the same one.
- **Calling and keeping are free.** Neither costs or gives back a drop, earns anything, throws a
  ball, holds up the next throw or changes another ball.

### When a press could mean two things

A mouse counts as its button goes down, and a finger when and where it's lifted. The page can't tell
a slip from a press that's meant, so it goes by these times and distances alone.

- **A double click or tap on an entry** is one press, so it just calls a ball or just keeps one. Two
  taps are a double tap if they come within 350 ms, or if the browser counts them as one. "Call it
  back" goes by the browser's count too.
- **After a click or tap that hurries, starts or carries on a show, or closes the help,** another
  within half a second and 50 pixels does nothing, whatever it lands on. A slower or wider one is a
  second press. Every other press on the stage throws as usual, however soon after a pause. So does
  a finger that was already on the stage, wherever it's lifted.
- **A late "Keep" does nothing.** For half a second after a ball comes back, a click or tap where
  its entry was is ignored, even if another ball has slid into that place. A later one calls that
  ball. If the entry had the focus, Space is ignored for as long, unless an arrow key or Escape is
  pressed first. Other presses act at once.
- **A second finger can tap a button** while the first is on the stage. The tap acts once, just as
  it would alone, and neither throws nor moves the aim. The first finger still throws when it's
  lifted, unless the show is paused. A second finger that strays over 15 pixels is swiping, and
  presses nothing.

## Limits

- Only a finished show counts as a best score.
- A reload loses the show.
- A show past 128 arms has no link, and the page says so. The longest that a search has found has
  118 arms, or 68 with no calls.
- The newest finger aims, so a brush against the stage throws a ball.
- A finger throws even when it's lifted off the stage's edge.
- During play, the toolbar and "Next chorus" take Enter but not Space, which throws.
- The letter keys need a Latin layout.
- The loudest peaks of the sound are rounded off, which roughens many strikes at once.
- A link with 128 balls draws at about 30 frames a second with no GPU.
- A landscape window under about 500 pixels wide, as at 400% zoom, leaves the stage little or no
  room.

## What is proved, and what is only tested

    stet prove           # checks the proofs
    stet test            # runs the tests, some of which need Chromium
    stet test --scripts  # also records the page's sound, and checks it

### Proved

The proofs cover every beat of a pattern that never ends. They share two gaps:

- They're about the game's rules, and not the page round them. It's only tested that a click, tap or
  key makes the right move, that a pause stops moves, that the count keeps up with the clock, and
  that the page shows what the rules say.
- They say nothing of code that stops with an error, as it would if a number overflowed.

Within those gaps, this much is proved:

- **Catches.** No hand ever catches two balls on one beat, even in a pattern from a link. The
  formulas for when a ball is caught and when it strikes, which the proofs rest on, are only tested.
- **Throws.** The rules above hold for when a throw joins, how long it holds up the next, the
  lights, a refused throw, "Nothing fits" and the applause.
- **Choruses.** The drummer always has one more arm than the chorus's number, and as many balls as
  arms, in the air or waiting. At most four are waiting, those in the air stay oldest first, and
  none is bound for a hand that he hasn't got.
- **Time** never costs a drop, and ends a show just when a chorus ends with two or more balls
  waiting. Letting beats pass doesn't change whether "Curtain!" is due at this chorus's end.
- **Hurrying** ends the chorus with the bar, never lengthens it, and changes nothing else. When it's
  offered is only tested.
- **Calling.** The rules above hold for when a call is allowed, how the ball comes back, what that
  costs and which ball the hint marks. A call also puts out no light in its chorus.
- **Keeping.** The rules above hold for when a ball can be kept, and what that costs. It can always
  be kept just after its call. Once it's kept, the show is the same as one with no call, whatever
  beats and throws came between. Keeping never brings on "Curtain!".
- **Strikes.** The speaker is told to play only the drums that balls strike within the next half
  beat. A beat's strikes are sent to it once each, for the same moment, each with the hand that its
  ball is bound for. It's only tested that the page sends each beat once, from the right pattern and
  for the right moment, and sends none during a pause or a mute, or after the show's end. No proof
  stops new code from making a sound in another way.
- **Slow frames.** At any tempo, one frame moves the balls by less than half a beat, so no beat
  passes without a chance to send its sound. That the page takes the chance is only tested. This
  rule, and the half beat above, cover the first four billion beats.
- **Loudness.** The formula that rounds off loud peaks keeps any level short of clipping, and
  changes none up to 85% of that. That the sound goes through it is only tested.
- **Links.** A link's text reads back as the pattern that it was made from, and every show with a
  ball in the air and up to 128 arms has one. That pattern, which is also the encore's, has every
  ball in the air but one that's on its way back. Copying the link, and reading it from the address,
  are only tested.

### Only tested

- test/listen.mjs records the built page's audio in Chromium, on a virtual clock. It checks each
  drum's pitch, side, loudness and timing, the silence before a strike, pausing, muting, a called or
  kept ball, slow frames and an unsteady audio clock. test/crowds.mjs checks up to 128 strikes at
  once. No test uses a real sound card.
- Random shows with calls and keeps agree with a slow model that passes each ball from hand to hand.
- Each drum's samples start at once, stay in range and die away.
- The words, the chart of catches and the balls' arcs match the pattern.
- Every waiting ball is drawn. So are a called ball's way back and the ball that's singled out.
- The mouse, touch, keys and best score work, and calling or keeping by any of them throws no ball.
  A key that's being held doesn't dismiss a card.
- The rules for a press that could mean two things hold, on both sides of their half second and 50
  pixels. Touch is emulated, so no test uses a real screen.
- In ten sizes of window, from phones up, the stage keeps still and every button can be reached. The
  stage stays in view while the list of balls is scrolled.

## The code

It's all in site/src, apart from the scripts that listen, which are in test/.

- **The rules** are pulse, throws, pattern, show and hint, each built on the one before, and kit
  lists the drums. second_thoughts proves that keeping a ball undoes its call.
- **The state** and the clock are in game, and a frame's arithmetic is in timing. layout and scene
  work out where everything is.
- **The lobby's pattern** is chosen by bill, from house or from link.
- **Presses** start at presses, which has every time and distance, and gives the route from the
  pointer to a move. That goes through aiming on the stage, and through second_finger, clicks and
  entry_presses on a button. doubles judges a double press, vacancies spots a late "Keep", and keys
  takes the keyboard.
- **The sound** is made in voices, timed by sound_track and played by speaker.
- **The views** start at app. stage is the picture, roster the list of balls, prompter the strip and
  ladder the chart of catches.

A module's own tests are in the .tests file with its name, and model.tests has the slow model. The
page's tests have a file for each subject, which you can run alone, as in
`stet test site/src/keeping.tests`.

| Subject | Its .tests files |
|-|-|
| The first show, as it's given above | app |
| The rules, as they're played on the page | throwing, choruses, calling, keeping |
| Pauses, the best score, the encore and links | pausing, best_score, sharing |
| Ordinary presses, and random ones | pointing, keyboard, random_steps |
| Presses that could mean two things | double_presses, quick_throws, late_presses, two_fingers |
| The sound | hearing, real_sound |
| The picture, and the sizes of window | drawing, screens |
| Helpers for the page, for pressing a spot and for the rules | playing, pressing, rehearsing |

The page uses Stet's look, icons, dialog, shortcuts, toasts and tooltips. The chart of catches is a
moving drawing with nothing to sort or select, so it isn't an extra/data_table. The cards for a
pause and for the end aren't dialogs, since a dialog would dim the chart and block the toolbar. The
list of balls is a row of plain buttons. It doesn't use widgets/list_keys, since the arrow keys aim.
