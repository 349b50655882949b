# The Juggling Drummer

A rhythm game in a web page. A drummer plays only by juggling, and you throw him the balls. Each
one bounces off a drum and goes round his hands forever, so your throws pile up into a groove. All
of the sound is synthesized in the page.

It's written in Stet, whose pages are experimental. It has been tried only in Chromium.

    stet run --watch     # serves it at http://127.0.0.1:8080 (needs Node 22.15 or later)
    stet test            # some tests need Chromium
    stet test --scripts  # also records the page's sound, and checks it
    stet prove

## How to play

- **Aim** above a drum, at one of the lines. Its number, from 2 to 8, is how many beats the ball
  takes from hand to hand. The ball strikes the drum one beat before each catch.
- **Throw** by clicking, or by lifting your finger, as a light on that line reaches the ring. A
  throw counts on the nearest beat. One on an unlit beat is refused, and that's a drop.
- **Mix the heights.** Each strike earns a point of applause for each different height in the air.
- **Keep up.** He starts with two arms and two balls, and each chorus of 32 beats adds one of each.
  The show ends at the third drop, or when a chorus ends with two or more balls waiting. In some
  choruses nothing fits. Hold the ball then, since another arm changes what does, or call one back.

The arrow keys aim, Space throws, N ends the chorus early, P pauses and M mutes. After a show you
can hear its pattern again, or copy a link that plays it. A link holds up to 128 arms, and the page
says so if a pattern is too large. Your best score stays in your browser.

The brief leaves open which hand catches a ball. Here a ball leaves the newest hand, and then visits
in order all the hands that the drummer had when you threw it. So every ball shares hands
with every other, which is why more arms don't make it easy. The tuned drums sound a note for each
hand, so a ball's round is also a tune.

### Calling a ball back

- **Call** a ball from the list of those in the air, which has the oldest first. Click it, tap it,
  or reach it with Tab and press Enter or Space. Pointing at it, or reaching it, singles it out on
  the stage. A call costs no drop, earns nothing, throws nothing and doesn't hold up the next throw.
  An arrow key or Escape leaves the list, so that Space throws again.
- **It flies on** to its first catch after the nearest beat, and strikes its drum on the way. That
  catch can still refuse a throw, but the later ones block nothing from the moment of the call.
- **From the beat of that catch it's waiting,** like any other ball, and no longer counts for
  applause or stars. Until then it isn't waiting, so a ball that's back on a chorus's first beat
  doesn't end the chorus before.
- **There's no call** during a pause, while a ball is on its way back, with only one ball in the
  air, or with four waiting. There's no hurrying while a ball is on its way back, or two or more
  wait.
- **A hint** marks a ball when two or more are waiting, nothing fits and a call is allowed. It's the
  one whose call would leave the most lights in the rest of the chorus, at all heights, and the
  oldest on a tie, even at none. B calls it, and so does a button under the stage. A pause
  hides the mark, and the strip then says to carry on and call a ball.
- **The strip never announces the finale** while a ball is on its way back, though it still says
  when nothing fits.
- **The encore and the link** leave out a ball that was on its way back when the show ended.

### Keeping a called ball

- **Keep** a ball that's on its way back by pressing its entry in the list, which then says "Keep",
  or by K. It counts on the nearest beat. It's free, throws nothing, doesn't hold up the next throw
  and gives back no drop.
- **A kept ball is as if it had never been called.** It has the same drum, beats, hands and place in
  the list, misses no strike, and is in the encore and the link. No other ball changes. Any ball can
  be called at once, even the same one.
- **There's no keeping** during a pause, from the beat of the last catch, after the show's end, or
  once a ball has joined that the kept one would ever clash with. It isn't offered then, and trying
  does nothing.
- **A double click or double tap** on an entry is one press. So it just calls a ball, or just keeps
  one that's on its way back. Two taps are a double tap if they come within 350 ms, or if the
  browser counts them as one.

### When a press could mean two things

A mouse counts as its button goes down, and a finger when and where it's lifted.

- **A late "Keep".** For half a second after a ball comes back, a click or tap where its entry was
  does nothing. If that entry had the focus, Space does nothing for as long, unless an arrow key or
  Escape is pressed first. Other presses act at once.
- **A double click or tap.** After a click or tap that hurries, starts or carries on a show, or
  closes the help, another within half a second and 50 pixels does nothing, whatever it lands on.
  Every other press on the stage throws as usual, however soon after a pause. So does a finger that
  was already on the stage, wherever it's lifted.
- **A second finger.** While a finger is on the stage, another's tap on a button acts once, just as
  it would alone. It throws nothing and doesn't move the aim. The first finger still throws when
  it's lifted, unless the show is paused. A second finger that strays over 15 pixels is swiping, and
  presses nothing.

## Limits

- Only a finished show counts as a best score.
- A reload loses the show.
- A show past 128 arms has no link. The longest that a search has found has 118 arms, or 68 with no
  calls.
- A ball whose room a new throw has taken can't be kept, and comes back as it was called.
- The page can't tell a slip from a press that's meant. So for half a second, a click or tap can't
  call a ball that has slid into the place of one that's back, or throw within 50 pixels of a press
  that could be doubled. A slower or wider double click is two presses, and a later try to keep
  calls the ball that's there.
- The newest finger aims, so a brush against the stage throws a ball.
- A finger throws even when it's lifted off the stage's edge.
- During play, the toolbar and "Next chorus" take Enter but not Space, which throws.
- The letter keys need a Latin layout.
- The mix stays as it is. Its loudest peaks are rounded off, which roughens many strikes at once.
- So do the extremes. A link with 128 balls draws at about 30 frames a second with no GPU. A
  landscape window under about 500 pixels wide, as at 400% zoom, leaves the stage little or no room.

## The rules that it keeps

These rules are proved, for every beat of a pattern that never ends, except where they say "only
tested". They share two gaps:

- The proofs are about the game's rules, and not the page round them. It's only tested that a click,
  tap or key makes the right move, that a pause stops moves, that the count keeps up with the clock,
  and that the page shows what the rules say.
- A proof says nothing of code that stops with an error, as it would if a number overflowed.

The rules:

- **Catches.** A hand catches at most one ball on any beat, even in a pattern from a link. The
  formulas for when a ball is caught and when it strikes, which the proofs rest on, are only tested.
- **Throws.** When a ball is ready, a throw joins the pattern as aimed if and only if none of its
  catches would ever clash. A refused throw leaves the pattern as it was, and costs one drop. The
  refusal names the first clashing beat, with the hand and the other ball. A throw holds up the next
  ball for two beats at most.
- **Calling a ball back** is allowed just when the show is on, no ball is on its way back, two or
  more are in the air and fewer than four are waiting. Otherwise it does nothing. Unless it's kept,
  the ball is caught exactly once more, by the hand that was due, and strikes only on the beat
  before. From that catch it's waiting. A call changes no other ball, costs no drop, doesn't hold up
  the next throw and puts out no light in its chorus.
- **Keeping** is allowed just when the show is on, a ball is on its way back, and it would never
  clash with another if it stayed. Otherwise it does nothing. It's always allowed just after a call,
  and stays so until the last catch, the show's end or a throw that takes the ball's room. The show
  is then the same as one with no call, whatever beats and throws came between. Any ball can be
  called at once, and keeping never brings on "Curtain!".
- **The hint.** There is one just when two or more balls are waiting, nothing fits and a call is
  allowed. It's the ball whose call would leave the most lights in the chorus, and the oldest on a
  tie.
- **Lights.** A throw joins on a lit beat, and on no other. A coming beat, of this chorus or the
  next, stays lit or dark until it has passed, unless you throw, call, keep or hurry. Waiting
  doesn't change whether "Curtain!" is due at this chorus's end, either.
- **"Nothing fits"** applies just when a ball is waiting, or will be back in this chorus, and no
  throw would join, at any height, on any beat that's left of it.
- **Choruses.** The drummer always has one more arm than the chorus's number, and as many balls as
  arms, in the air or waiting. At most four are waiting, and those in the air are kept oldest first.
  No ball is bound for a hand that he hasn't got.
- **Time** never costs a drop. It ends a show when, and only when, a chorus ends with two or more
  balls waiting.
- **Applause.** Each strike earns a point for each different height in the air. Throwing, calling,
  keeping and hurrying earn none.
- **Hurrying** ends the chorus at the end of the four-beat bar, never lengthens it, and changes
  nothing else. That it isn't offered with two or more balls waiting, or one on its way back, is
  only tested.
- **Strikes.** The speaker is told to play only the drums that balls strike within the next half
  beat. A beat's strikes are sent to it once each, for the same moment, each with the hand that its
  ball is bound for. It's only tested that the page sends each beat once, from the right pattern and
  for the right moment, and sends none during a pause or a mute, or after the show's end. No proof
  stops new code from making a sound in another way.
- **Slow frames.** At any tempo, one frame moves the balls by less than half a beat, so no beat
  passes without a chance to send its sound. That the page takes the chance is only tested. This
  rule, and the half beat above, cover the first four billion beats.
- **Loudness.** The formula that rounds off loud peaks keeps any level short of clipping, and
  changes none up to 85% of that. That the sound goes through it is only tested.
- **Links.** A link's text reads back as the pattern that it was made from, and every show with a
  ball in the air and up to 128 arms has one. That pattern, which is also the encore's, has every
  ball in the air but one that's on its way back. Copying the link, and reading it from the address,
  are only tested.

These are only tested.

- **What's heard.** test/listen.mjs records the built page's audio in Chromium, on a virtual clock.
  It checks each drum's pitch, side, loudness and timing, the silence before a strike, pausing,
  muting, a called or kept ball, slow frames and an unsteady audio clock. test/crowds.mjs checks up
  to 128 strikes at once. No test uses a real sound card.
- Random shows with calls and keeps agree with a slow model that passes each ball from hand to hand.
- Each drum's samples start at once, stay in range and die away.
- The words, the chart of catches and the balls' arcs match the pattern.
- Every waiting ball is drawn. So are a called ball's way back and the ball that's singled out.
- Calling or keeping by mouse, touch or keys throws no ball, and a double click or tap is one press.
- The rules for a press that could mean two things hold, on both sides of their half second and 50
  pixels. A try to keep that's up to half a second late changes nothing, a double click or tap does
  just what one press would, and any other throw on a light joins. Touch is emulated, so no test
  uses a real screen.
- The mouse, touch, keys and best score work. A key that's being held doesn't dismiss a card.
- In ten sizes of window, from phones up, the stage keeps still and every button can be reached. The
  stage stays in view while the list of balls is scrolled.

## The code

It's all in site/src, apart from the scripts that listen, which are in test/.

- **The rules** are pulse, throws, pattern, show and hint, each built on the one before.
  second_thoughts proves that keeping a ball undoes its call.
- **The state** and the clock are in game, and a frame's arithmetic is in timing. layout and scene
  work out where everything is.
- **Presses** have their limits in presses. vacancies spots a late "Keep", doubles drops the second
  half of a double, and second_finger sends the clicks that a browser leaves out.
- **The sound** is made in voices, timed by sound_track and played by speaker.
- **The views** start at app.

It uses Stet's look, icons, dialog, shortcuts, toasts and tooltips. The chart of catches is a moving
drawing with nothing to sort or select, so it isn't an extra/data_table. The cards for a pause and
for the end aren't dialogs, since a dialog would dim the chart and block the toolbar. The list
of balls is a row of plain buttons. It doesn't use widgets/list_keys, since the arrow keys aim.
