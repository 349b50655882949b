import ./balls { Balls }
import ./drummer { Drummer }
import ./drums { DrumKit }
import ./house { house_pattern }
import ./layout { stage_height }
import ./scene { Scene }
import ./scenery { Scenery }
import ./show { tempo }

var scene = Scene { layout: layout.wide, pattern: house_pattern(), arms: 8.0, now: 64.0 }

task keep_time {
  var last_frame = await Window.next_frame()
  loop {
    frame = await Window.next_frame()
    @scene.now += min(frame - last_frame, 100.0) * F64(tempo(8)) / 60_000.0
    last_frame = frame
  }
}

view Page() {
  <main class="theater dark">
    <div class="stage">
      <svg viewBox="0 0 {@scene.layout.width} {stage_height}" role="img" aria-label="The stage">
        <Scenery layout={@scene.layout}/>
        <Drummer scene={@scene} is_worried={false}/>
        <DrumKit scene={@scene} aimed={none}/>
        <Balls scene={@scene}/>
      </svg>
    </div>
  </main>
}
