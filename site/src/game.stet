// The state of the page, and the clock that moves it.
import router
import storage
import ./bill { Bill, opening_bill }
import ./hint { best_call }
import ./layout { Layout }
import ./pattern { Refusal }
import ./scene { Scene, whole, with_landed }
import ./show { Aim, Show, bar_beats }
import ./sound_track
import ./speaker { Speaker }
import ./throws { BallId, Throw }
import ./timing { beat_ms, beats_in_frame }

// A ball that the player let go at the time `at`, and what became of it.
pub data Attempt { throw: Throw, at: F64, refusal: Refusal? }

// How long the balls take to fall off the stage at the end.
const spill_beats = 4.5

// In the lobby, the drummer juggles a finished pattern without the player.
pub var is_in_lobby = true
pub var is_listening = false
pub var lobby = opening_bill(router.query("pattern"))

pub var performance = Show()
pub var aim = Aim { drum: :kick, height: 4 }
pub var attempt: Attempt? = none

// The last ball to have come back, and the time of the frame on which it did, in milliseconds.
pub var landed: Throw? = none
pub var landing_frame: F64? = none

// The ball that the pointer or the keyboard is on, in the list.
var singled_id: BallId? = none

pub var is_paused = false
pub var is_muted = false

pub live best = storage.slot("best-applause", 0)
pub var is_new_best = false

// The time in beats. The performance's own beat is the nearest whole one, so that a throw can be a
// little early or late.
pub var now = F64(@lobby.pattern.last_start())
var grown_arms = F64(@lobby.pattern.hands_needed())

pub live pattern = if @is_in_lobby { @lobby.pattern } else { @performance.pattern }
pub live seen_throws = with_landed(@pattern, @landed)
pub live arms = if @is_in_lobby { @lobby.pattern.hands_needed() } else { @performance.arms }
pub live is_playing = not @is_in_lobby and @performance.ending is none
pub live takes_throws = @is_playing and not @is_paused
pub live can_pause = @takes_throws and @performance.is_under_way()
pub live can_call = @takes_throws and @performance.can_call()
pub live can_keep = @takes_throws and @performance.can_keep()
live is_audible = not @is_muted and (@is_listening or not @is_in_lobby)

// The last beat is played out before the drummer lets everything fall.
pub live spilled_at: F64? = if @is_in_lobby or @is_playing {
  none
} else {
  F64(@performance.beat) + 0.5
}

pub live is_over = @spilled_at is some(moment) and @now >= moment + spill_beats

// Hurrying is never offered when it would end the show, or while a ball is on its way back.
pub live can_hurry = @takes_throws
  and not @performance.is_overloaded()
  and @performance.returning() is none
  and @performance.next_chorus_on - @performance.beat > bar_beats

live is_singled_in_air = @singled_id is some(id) and @performance.place_of(id) is not none
pub live singled: BallId? = if @is_playing and @is_singled_in_air { @singled_id } else { none }

// The ball that the hint advises calling.
pub live marked: BallId? = if @can_call and best_call(@performance) is some(ball) {
  @performance.pattern.throws[ball].id()
} else {
  none
}

pub fn scene_in(layout: Layout) -> Scene {
  Scene {
    layout,
    pattern: @pattern,
    arms: @grown_arms,
    now: @now,
    spilled_at: @spilled_at,
    landed: @landed,
    seen_throws: @seen_throws,
  }
}

task keep_time {
  run while not @pattern.throws.is_empty() and not @is_over and not @is_paused

  // The sound comes first, since after a pause the very next move may pass a strike.
  var frame = await Window.next_frame()
  loop {
    if @is_audible {
      sound_track.follow(scene_in(layout.wide), frame, beat_ms(@arms))
    }

    next_frame = await Window.next_frame()
    advance(beats_in_frame(next_frame - frame, @arms), next_frame)
    frame = next_frame
  }
}

task keep_best {
  run while @performance.ending is not none

  applause = @performance.applause
  @is_new_best = applause > @best.value
  @best.change(it => it = max(it, applause))
}

task pause_when_left {
  loop {
    await Window.wait_for(["blur", "visibilitychange"])
    pause()
  }
}

fn advance(beats: F64, frame: F64) {
  @now += beats
  @grown_arms = min(@grown_arms + beats, F64(@arms))
  if @is_playing and whole(@now + 0.5) > @performance.beat {
    returning = @performance.returning()
    @performance.tick()
    if returning?.last_catch == @performance.beat {
      @landed = returning
      @landing_frame = frame
    }
  }
}

pub fn set_listening(is_on: Bool) {
  @is_listening = is_on
  if @is_listening { @is_muted = false }
  reset_sound()
}

pub fn toggle_mute() {
  @is_muted = not @is_muted
  reset_sound()
}

fn reset_sound() {
  sound_track.interrupt(@now)
  if @is_audible { Speaker.wake() }
}

pub fn start() {
  @is_in_lobby = false
  @performance = Show()
  @attempt = none
  @landed = none
  @landing_frame = none
  @singled_id = none
  @now = F64(@performance.beat)
  @grown_arms = F64(@performance.arms)
  sound_track.rewind()
  resume()
}

pub fn play_encore() {
  @lobby = Bill { pattern: @performance.lasting_pattern(), source: :encore }
  @is_in_lobby = true
  @attempt = none
  set_listening(true)
}

pub fn pause() {
  if not @can_pause { return }
  @is_paused = true
  sound_track.interrupt(@now)
}

pub fn resume() {
  @is_paused = false
  reset_sound()
  Window.focus("stage")
}

pub fn take_aim(aim: Aim) { @aim = aim }

pub fn single_out(id: BallId) { @singled_id = id }

pub fn stop_singling_out(id: BallId) {
  if @singled_id == id { @singled_id = none }
}

pub fn hurry() {
  if not @can_hurry { return }
  @performance.hurry()
  Window.focus("stage")
}

pub fn call(id: BallId) {
  if not @can_call { return }
  ball = @performance.place_of(id) else return
  @performance.call(ball)
  Window.focus("stage")
}

pub fn call_marked() {
  if @marked is some(id) { call(id) }
}

pub fn keep() {
  if not @can_keep { return }
  @performance.keep()
  Window.focus("stage")
}

pub fn let_go() {
  if not @takes_throws { return }
  throw = @performance.planned(@aim)
  match @performance.throw(@aim) {
    :joined => @attempt = Attempt { throw, at: @now, refusal: none }
    :refused(refusal) => @attempt = Attempt { throw, at: @now, refusal }
    :no_ball => {}
  }
}
