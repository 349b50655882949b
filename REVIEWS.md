# Reviews

## 2027-01-08, of commit 84ec83d

Four bugs, all in how the page takes a press. None was found in the proved rules.

**What I tried,** on the built page in Chromium, with emulated touch:

- 34 random shows of throws, calls, keeps, hints, hurries and pauses, with up to 18 arms, beside a
  model of my own that looks for clashes beat by beat. The figures, the list, the lights, the hint,
  "Nothing fits", "Curtain!", each refusal, the encore and the link all agreed.
- The 68-ball show, with each ball then called and kept, on to its end, its best score and its link.
- Damaged, repeated and out-of-range links. Keys with the help open, with Caps Lock, and after the
  focused button has gone. Double presses, late presses, and a phone's page scrolled down.
- I didn't listen to the sound, or look for a show that calls take past 128 arms.

### Bugs, worst first

Each was seen twice or more on the real clock. Each begins with a kick at height 4 on beat 1 and a
hi-hat at height 2 on beat 4.

1. **A double tap can call two balls, and end the show.**
   - Input: on a 390×664 touch screen, throw a snare at height 4 on beat 35. Late in beat 60, tap
     "Kick 4" twice, 300 ms and 30 pixels apart, both within the place of its 76-pixel entry. The
     count reaches 61 between the taps, and the browser counts each as a first click.
   - Right: only the kick is called, and chorus 3 begins. The ticket says that a double tap "still
     just calls it", and README.md that two taps within 350 ms are one press.
   - Seen: the hi-hat was called too, and left to itself the show ended on beat 64 with two waiting.
     Taps up to 20 pixels apart, which the browser counted as a double, called only the kick.
2. **Space on "Keep", a moment too late, throws a ball and can cost a drop.**
   - Input: call the kick on beat 6, aim at the snare at height 3, and Tab to "Keep Kick 4". Press
     Space just as the count reaches 9.
   - Right: nothing happens, as with K or Enter. The ticket says that trying to keep too late does
     nothing, and README.md that keeping by keys throws no ball, and that it's an arrow key or
     Escape that makes Space throw again.
   - Seen: "Refused! On beat 18, hand 1 already catches a hi-hat ball.", and the drops were 1 of 3.
3. **A double click on "Next chorus" can skip two choruses.**
   - Input: double-click it late in beat 8, with 160 ms between the clicks, so that the count
     reaches 9 between them. Beat 8 is the last of a bar.
   - Right: only chorus 1 is cut short, as when the same double click comes on beat 7. Nobody means
     to give up a chorus that hadn't begun when they pressed, and it can't be undone.
   - Seen: chorus 2 lasted four beats, and chorus 3 began on beat 13 with two balls waiting.
4. **A slow double click on "Carry on" throws a ball.**
   - Input: at 1280×800, press N on beat 4 and P on beat 5. Double-click "Carry on", with 410 ms
     between the clicks and the second counted as a second click. Systems commonly allow 500 ms.
   - Right: the show just carries on. README.md says that a double click on a card throws no ball.
   - Seen: a throw that nobody aimed was refused, and the drops were 1 of 3. At 200 ms there's none.

### For the owner to decide

- **Should a late click on "Keep" call the ball that has slid into its place?** Throw a snare at
  height 4 on beat 35, click the kick on 58, and click the same spot as the count reaches 61. That
  calls the hi-hat, with one beat in which to keep it, and left to itself the show ends on beat 64.
  The click does land on the hi-hat's entry, but the ticket says that a late try does nothing.
- **Should a throw be able to take away the chance to keep?** This is README.md's open question.
  Call the kick on beat 33, and throw a snare at height 6 on its light on 35. "Keep" goes, K does
  nothing, and the kick's place in the pattern is lost. Only the help warns of it, and the strip
  doesn't say why.
