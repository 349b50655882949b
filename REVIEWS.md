# Reviews

The seven bugs below have been fixed, and the owner has settled the questions. README.md has the
rules and limits that hold today.

## 2027-01-08, of commit 84ec83d

Four bugs, all in how the page takes a press. None was found in the proved rules.

**What I tried,** on the built page in Chromium, with emulated touch:

- 34 random shows of throws, calls, keeps, hints, hurries and pauses, with up to 18 arms, beside a
  model of my own that looks for clashes beat by beat. The figures, the list, the lights, the hint,
  "Nothing fits", "Curtain!", each refusal, the encore and the link all agreed.
- The 68-ball show, with each ball then called and kept, on to its end, its best score and its link.
- Damaged, repeated and out-of-range links. Keys with the help open, with Caps Lock, and after the
  focused button has gone. Double presses, late presses, and a phone's page scrolled down.
- I didn't listen to the sound, or look for a show that calls take past 128 arms.

### Bugs, worst first

Each was seen twice or more on the real clock. Each begins with a kick at height 4 on beat 1 and a
hi-hat at height 2 on beat 4.

1. **A double tap can call two balls, and end the show.**
   - Input: on a 390×664 touch screen, throw a snare at height 4 on beat 35. Late in beat 60, tap
     "Kick 4" twice, 300 ms and 30 pixels apart, both within the place of its 76-pixel entry. The
     count reaches 61 between the taps, and the browser counts each as a first click.
   - Right: only the kick is called, and chorus 3 begins. The ticket says that a double tap "still
     just calls it", and README.md that two taps within 350 ms are one press.
   - Seen: the hi-hat was called too, and left to itself the show ended on beat 64 with two waiting.
     Taps up to 20 pixels apart, which the browser counted as a double, called only the kick.
2. **Space on "Keep", a moment too late, throws a ball and can cost a drop.**
   - Input: call the kick on beat 6, aim at the snare at height 3, and Tab to "Keep Kick 4". Press
     Space just as the count reaches 9.
   - Right: nothing happens, as with K or Enter. The ticket says that trying to keep too late does
     nothing, and README.md that keeping by keys throws no ball, and that it's an arrow key or
     Escape that makes Space throw again.
   - Seen: "Refused! On beat 18, hand 1 already catches a hi-hat ball.", and the drops were 1 of 3.
3. **A double click on "Next chorus" can skip two choruses.**
   - Input: double-click it late in beat 8, with 160 ms between the clicks, so that the count
     reaches 9 between them. Beat 8 is the last of a bar.
   - Right: only chorus 1 is cut short, as when the same double click comes on beat 7. Nobody means
     to give up a chorus that hadn't begun when they pressed, and it can't be undone.
   - Seen: chorus 2 lasted four beats, and chorus 3 began on beat 13 with two balls waiting.
4. **A slow double click on "Carry on" throws a ball.**
   - Input: at 1280×800, press N on beat 4 and P on beat 5. Double-click "Carry on", with 410 ms
     between the clicks and the second counted as a second click. Systems commonly allow 500 ms.
   - Right: the show just carries on. README.md says that a double click on a card throws no ball.
   - Seen: a throw that nobody aimed was refused, and the drops were 1 of 3. At 200 ms there's none.

### For the owner to decide

- **Should a late click on "Keep" call the ball that has slid into its place?** Throw a snare at
  height 4 on beat 35, click the kick on 58, and click the same spot as the count reaches 61. That
  calls the hi-hat, with one beat in which to keep it, and left to itself the show ends on beat 64.
  The click does land on the hi-hat's entry, but the ticket says that a late try does nothing.
- **Should a throw be able to take away the chance to keep?** This is README.md's open question.
  Call the kick on beat 33, and throw a snare at height 6 on its light on 35. "Keep" goes, K does
  nothing, and the kick's place in the pattern is lost. Only the help warns of it, and the strip
  doesn't say why.

## 2027-01-08, second review, of commit cf49090

Three more bugs, each a press that the page ignores. None was found in the proved rules. The code
hasn't changed since the review above, and I didn't try its four bugs again.

**What I tried,** on the built page in Chromium, with emulated touch:

- A search for long shows with calls, at height 8. The longest reached 118 arms, with 116 balls in
  the air and 98 calls, so none passed 128. Played in the page, its applause and link were right.
- The sound of that show. All 19,759 strikes were started in order, with the right drum and note,
  in two runs. An earlier run started only 2,683, and I couldn't repeat that. My rig for speeding up
  the clock was overloading the audio, which may be why. Nothing was heard through a loudspeaker.
- Links of 8 to 128 balls on the real audio clock, for 40 seconds to two minutes each.
- The best score in two windows, with damaged values, and with storage full. A refused clipboard,
  a reload, Back, "Start over", and the help open as a show ends.
- Aiming at each drum and height in eight sizes of window. Throwing just after a pause, two fingers
  at once, a finger lifted off the stage's edge, Enter held down, and a Russian keyboard layout.

### Bugs, worst first

The first two begin with a kick at height 4 on beat 1, and N pressed at once. Chorus 2 then runs
from beat 5 to beat 36 with two balls waiting, and height 4 is lit on beat 35.

1. **A finger that lands just after "Carry on" throws nothing when it's lifted.**
   - Input: on a 390×664 touch screen, pause on beat 33. Tap "Carry on", and 300 ms later put a
     finger above the snare at height 4. Hold it there, and lift it on beat 35.
   - Right: the snare joins, and chorus 3 begins. README.md says that you throw by lifting your
     finger as a light reaches the ring. A finger that's held for beats isn't half of a double tap.
   - Seen: the ring lit, nothing was thrown or said, and the show ended on beat 36. It's the same at
     200 ms, and the snare joins at 450 ms. In another show the finger was dragged to a new aim and
     held for over three beats. The guide followed it, and lifting still threw nothing.
2. **A click on a light just after P throws nothing.**
   - Input: at 1280×800, press P halfway through beat 34, and point above the snare at height 4.
     Press P again, and click once, 200 or 300 ms later. The count is 35, and the ring is lit.
   - Right: the snare joins. README.md says that a throw joins on a lit beat. Its exception is for a
     double click on a card or the help, and nothing had been clicked here.
   - Seen: nothing was thrown or said, and the show ended on beat 36. At 400 ms the snare joins.
3. **While one finger aims, another can't keep a ball, call one or pause.**
   - Input: on a 390×664 touch screen, throw a kick at height 4 on beat 1 and a hi-hat at height 2
     on beat 4. Tap the kick on 5. Hold a finger on the stage, as when waiting for a light, and tap
     "Keep" with another well before beat 9.
   - Right: the kick is kept, as it is with no finger on the stage. The ticket says that pressing
     its entry keeps it, by touch too. The first finger can't be lifted without throwing, if a ball
     is ready.
   - Seen: the entry got the press and the release, but the kick came back and left the pattern.
     A second finger on a ball to call it, or on Pause, did nothing either.

### For the owner to decide

- **Should there be a way to take a finger off the stage without throwing?** It throws even when
  it's dragged off the stage first. At 390×664 the chart is below the screen, and a swipe up the
  stage to scroll to it cost a drop. So did a second finger's brush, which README.md has as a limit.
- **Should Space press a focused "Next chorus", Pause, Mute or help button?** In a show it throws,
  though it presses a ball's entry and "Call it back". Throw a kick at height 4 on beat 1, Tab to
  "Next chorus" and press Space on beat 9. That's a drop, and the chorus isn't cut short.
- **Should the letter keys work on a layout that isn't Latin?** With Russian key events, the keys in
  the places of K and P did nothing, so a called ball was lost. The buttons still work.
- **Should the limit on the largest links mention the sound?** Listen to a link of 128 bells, from
  `bell.2.128.1` to `bell.2.128.128`. Within 40 seconds the audio ran at about a tenth of its speed,
  and it stayed slow for some 12 seconds of the next show. It kept up with 64 such bells, with 128
  at height 8, and with 128 balls on all the drums. README.md names only the frame rate.
