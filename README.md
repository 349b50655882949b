# The Juggling Drummer

A rhythm game in a web page. A drummer plays only by juggling, and you throw him the balls. Each
one bounces off a drum and goes round his hands forever, so your throws pile up into a groove. All
of the sound is synthesized in the page.

It's written in Stet, whose pages are experimental. It has been tried only in Chromium.

    stet run --watch    # serves it at http://127.0.0.1:8080 (needs Node 22.15 or later)
    stet test           # some tests need Chromium
    stet prove

## How to play

- **Aim** above a drum, at one of the lines. Its number, from 2 to 8, is how many beats the ball
  takes from hand to hand. The ball strikes the drum one beat before each catch.
- **Throw** by clicking, or by lifting your finger, as a light on that line reaches the ring. A
  throw counts on the nearest beat. One on an unlit beat is refused, and that's a drop.
- **Mix the heights.** Each strike earns a point of applause for each different height in the air.
- **Keep up.** He starts with two arms and two balls, and each chorus of 32 beats adds one of each.
  The show ends at the third drop, or when a chorus ends with two balls waiting. In some choruses
  nothing fits. Hold the ball then, since another arm changes what does.

The arrow keys aim, Space throws, N ends the chorus early, P pauses and M mutes. After a show you
can hear its pattern again, or copy a link that plays it. Your best score stays in your browser.

The brief leaves open which hand catches a ball. Here a ball leaves the newest hand, and then visits
in order all the hands that the drummer had when it was first thrown. So every ball shares hands
with every other, which is why more arms don't make it easy. The tuned drums sound a note for each
hand, so a ball's round is also a tune.

## The rules that it keeps

These are proved, for every beat of a pattern that never ends. A proof says nothing of a call that
panics, as one would if a number overflowed.

- A hand catches at most one ball on any beat. That includes a pattern that's read from a link.
- A throw joins the pattern if, and only if, none of its catches would ever clash. A refused throw
  leaves the pattern as it was, and costs one drop.
- A refusal names a real clash, with its hand and the other ball, and there's none on an earlier
  beat.
- A throw that's made while the rules call its beat open is never refused.
- The drummer always has one more arm, and one more ball, than the chorus's number. No ball is bound
  for a hand that he hasn't got.
- Time ends a show only as a chorus ends with two balls waiting.
- Just one function tells the speaker to play, and it plays only drums that a ball strikes on the
  beat that it's given.

These are only tested.

- That function is given the right pattern, beat and time, and a pause, a mute or the end of the
  show keeps it from being called.
- The lights are drawn on the open beats, including those still to come, and on no others.
- The words, the applause, the chart of catches and the balls' arcs match the pattern.
- The mouse, touch, keys, links and best score work.
- Each drum's samples start at once, stay in range and die away. The code that hands them to the
  browser is tested only for not failing, and no test listens to the result.

## The code

It's all in site/src.

- **The rules** are pulse, throws, pattern and show, each built on the one before.
- **The state** and the clock are in game. layout and scene work out where everything is.
- **The sound** is made in voices, timed by sound_track and played by speaker.
- **The views** start at app.

It uses Stet's look, icons, dialog, shortcuts, toasts and tooltips. The chart of catches is a moving
drawing with nothing to sort or select, so it isn't an extra/data_table. The cards for a pause and
for the end aren't dialogs, since a dialog would dim the chart and block the toolbar.
