import ./balls { Balls }
import ./drummer { Drummer }
import ./drums { DrumKit }
import ./house { house_pattern }
import ./layout { stage_height }
import ./scene { Scene }
import ./scenery { Scenery }
import ./show { tempo }
import ./sound_track
import ./speaker { Speaker, WebSpeaker }

with Speaker = WebSpeaker {}

// Drums sound only when struck, since nothing else on the page can reach the speaker.
claim never uses Speaker.play except [sound_track.sound_strikes]

var is_listening = false
var scene = Scene { layout: layout.wide, pattern: house_pattern(), arms: 8.0, now: 64.0 }

task keep_time {
  var last_frame = await Window.next_frame()
  loop {
    frame = await Window.next_frame()
    @scene.now += min(frame - last_frame, 100.0) * F64(tempo(8)) / 60_000.0
    if @is_listening { sound_track.follow(@scene, frame, 60_000.0 / F64(tempo(8))) }
    last_frame = frame
  }
}

fn toggle_listening() {
  @is_listening = not @is_listening
  if @is_listening { Speaker.wake() } else { sound_track.interrupt() }
}

view Page() {
  <main class="theater dark">
    <div class="stage">
      <svg viewBox="0 0 {@scene.layout.width} {stage_height}" role="img" aria-label="The stage">
        <Scenery layout={@scene.layout}/>
        <Drummer scene={@scene} is_worried={false}/>
        <DrumKit scene={@scene} aimed={none}/>
        <Balls scene={@scene}/>
      </svg>
    </div>
    <button aria-pressed={@is_listening} on.click={toggle_listening()}>"Listen"</button>
  </main>
}
