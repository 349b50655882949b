// Sends each strike to the speaker a little before the ball lands, so that it sounds on the beat.
import ./pattern { Pattern }
import ./scene { Scene }
import ./speaker { Speaker }
import ./timing { due_beat }

var cued_beat: Int? = none

// Call this on each frame while there should be sound.
pub fn follow(scene: Scene, frame_time: F64, beat_ms: F64) {
  claim before Speaker.play(strike, _) {
    due_beat(scene.now) is some(due)
      and scene.is_played(due)
      and scene.pattern.is_strike(strike, due)
  }

  beat = due_beat(scene.now) else return
  beats_left = F64(beat) - scene.now
  if @cued_beat == beat or not scene.is_played(beat) { return }
  @cued_beat = beat
  sound_strikes(scene.pattern, beat, frame_time + beats_left * beat_ms)
}

// Call this when the balls or the sound stop, at the time `now`, to take back a coming strike.
pub fn interrupt(now: F64) {
  // A ball that has landed is left to sound, since its beat won't be due again.
  beat = due_beat(now) else return

  // A strike that has already sounded mustn't be cued again.
  if @cued_beat == beat and Speaker.cancel() { @cued_beat = none }
}

// Call this when the count starts again, since the cued beat belongs to other balls.
pub fn rewind() {
  _ = Speaker.cancel()
  @cued_beat = none
}

pub fn sound_strikes(pattern: Pattern, beat: Int, at: F64) {
  claim before Speaker.play(strike, _) { pattern.is_strike(strike, beat) }
  claim before Speaker.play(_, time) { identical(time, at) }

  // Every strike sounds, and none sounds twice.
  claim Speaker.play.calls.map(call => call.args.strike.ball) == pattern.balls_on_drums(beat)

  for strike in pattern.strikes(beat) { Speaker.play(strike, at) }
}
