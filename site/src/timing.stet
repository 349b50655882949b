// How far a frame moves the balls, and which beat it sends to the speaker. A time is in beats.
import ./scene { whole }
import ./show { tempo }
import ./throws { HandCount }

// This is under half of the quickest beat, so a slow frame never skips a strike.
const longest_frame_ms = 100.0

pub fn beat_ms(arms: HandCount) -> F64 { 60_000.0 / F64(tempo(arms)) }

pub fn beats_in_frame(frame_ms: F64, arms: HandCount) -> F64 {
  claim if frame_ms >= 0.0 { 0.0 <= result <= 0.49 }

  min(frame_ms, longest_frame_ms) / beat_ms(arms)
}

// The beat that's at most half a beat away and not yet past, if there is one.
pub fn due_beat(now: F64) -> Int? {
  claim if 0.0 <= now <= 4_000_000_000.0 and result is some(due) { now <= F64(due) <= now + 0.5 }

  beat = whole(now + 0.5)
  if F64(beat) >= now { beat } else { none }
}

// However long a frame takes, a beat that it reaches was due on the frame before.
pub proof fn no_beat_is_skipped(now: F64, frame_ms: F64, arms: HandCount, beat: u32) {
  require now >= 0.0 and frame_ms >= 0.0
  claim if now < F64(beat) <= now + beats_in_frame(frame_ms, arms) { due_beat(now) == Int(beat) }
}
