// A game in which a drummer plays by juggling.
import widgets/toasts
import widgets/tooltips
import ./cards { Finale, Intermission }
import ./clicks
import ./game
import ./keys
import ./panel { Panel }
import ./prompter { Prompter }
import ./roster { Roster }
import ./second_finger
import ./sound_track
import ./speaker { Speaker, WebSpeaker }
import ./stage { Stage }

with Speaker = WebSpeaker {}

// Drums sound only when struck, since nothing else on the page can reach the speaker.
claim never uses Speaker.play except [sound_track.sound_strikes]
claim never uses sound_track.sound_strikes except [sound_track.follow]

view Page() {
  <main
    class="theater dark"
    on.keydown={keys.press(event)}
    on.pointerdown={clicks.pointer_down(event)}
    on.pointerup={clicks.pointer_up(event)}
  >
    <Panel/>
    <div class="stage">
      <Stage/>
      if game.is_paused { <Intermission/> }
      if game.is_over and game.performance.ending is some(ending) { <Finale ending={ending}/> }
    </div>
    if game.is_playing { <Roster/> }
    <Prompter/>
    <toasts.ToastList/>
    <tooltips.Tooltips/>
  </main>
}
