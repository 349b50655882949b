// Steps and questions that the page's tests share.
import test_tabs { BrowserTab, css, open_blank_tab, wait }
import ./kit { Drum }
import ./pattern { Strike }
import ./speaker { Speaker }

pub data SilentSpeaker {}

pub SilentSpeaker is Speaker {
  fn wake(self) {}
  fn play(self, _strike: Strike, _at: F64) {}
  fn cancel(self) -> Bool { true }
}

// A desktop is pressed by a mouse. A phone is pressed by a finger, and has larger text and buttons.
pub type Device = desktop | phone

// The entries in the list, for the balls of the usual openings.
pub const call_kick = "Call back the kick at height 4"
pub const call_hat = "Call back the hi-hat at height 2"
pub const call_snare = "Call back the snare at height 4"
pub const keep_kick = "Keep the kick at height 4"

pub fn open_page(device: Device) -> BrowserTab {
  tab = open_blank_tab()
  if device is :phone {
    tab.add_touch_screen()
    tab.resize(390, 664)
  }

  tab.visit("/")
  tab.set_frame_rate(12)
  tab
}

// A click here would have its place noted, which would send every test to Chromium.
pub fn start_show(device: Device = :desktop) -> BrowserTab {
  tab = open_page(device)
  tab.press_in("Start the show", "enter")
  tab
}

pub fn aim(tab: BrowserTab, drum: Drum, height: Int) {
  for (key, times) in [("left", 6), ("down", 6), ("right", Int(drum)), ("up", height - 2)] {
    for _ in 0..times { tab.press(key) }
  }
}

pub fn throw(tab: BrowserTab, drum: Drum, height: Int) {
  aim(tab, drum, height)
  tab.press("space")
}

pub fn figures(tab: BrowserTab) -> List<Text> { tab.texts(css("aside dl > div")) }

pub fn news(tab: BrowserTab) -> Text { tab.texts(css(".news")).join("") }

fn count(tab: BrowserTab) -> Int {
  figures(tab).filter_map(figure => (try figure.strip_prefix("Beat ")).to_int())[0]
}

// This returns as the count changes, which is nearly half a beat before the beat itself.
pub fn wait_for_beat(tab: BrowserTab, beat: Int) {
  for _ in 0..1000 {
    left = beat - count(tab)
    if left == 0 { return }

    // Each look is slow in Chromium, and no beat is as short as two of these waits.
    wait(80ms * max(1, 2 * (left - 1)))
  }

  panic("beat {beat} never came")
}

// Throws a kick that's caught on beats 5, 9, 13…, and a hi-hat that's caught on 6, 8, 10….
pub fn opening_to(beat: Int, device: Device = :desktop) -> BrowserTab {
  tab = start_show(device: device)
  throw(tab, :kick, 4)
  wait_for_beat(tab, 4)
  throw(tab, :hat, 2)
  wait_for_beat(tab, beat)
  tab
}

// Hurries that opening into chorus 2, and adds a snare on beat 7. No ball is then waiting.
pub fn three_balls_to(beat: Int, device: Device = :desktop) -> BrowserTab {
  tab = opening_to(4, device: device)
  tab.press("n")
  wait_for_beat(tab, 7)
  throw(tab, :snare, 4)
  wait_for_beat(tab, beat)
  tab
}

// Each strike's drum and beat, in a first chorus whose first strike is on beat 4. A beat of that
// chorus lasts 400 ms.
pub fn strikes_heard(except: Drum? = none) -> List<Text> {
  first = Speaker.play.calls[0].args.at
  Speaker.play.calls
    .filter(call => call.args.strike.drum != except)
    .map(
      call => "{call.args.strike.drum.name} {(4.0 + (call.args.at - first) / 400.0).to_fixed(2)}"
    )
}

pub fn listed(tab: BrowserTab) -> List<Text> { tab.texts(css(".roster li")) }

pub fn called(tab: BrowserTab) -> List<Text> { tab.texts(css(".roster .called .name")) }

pub fn is_offered(tab: BrowserTab, ball: Str) -> Bool {
  tab.attribute(ball, "aria-disabled") != "true"
}

pub fn advice(tab: BrowserTab) -> Text { tab.texts(css(".advice")).join("") }

pub fn marked(tab: BrowserTab) -> List<Text> { tab.texts(css(".roster .marked")) }

// Throws a kick on beat 1, and then three balls that can't fit. The kick is struck on 4 and 8.
pub fn drop_three(tab: BrowserTab) {
  throw(tab, :kick, 4)
  for beat in [3, 5, 8] {
    wait_for_beat(tab, beat)
    throw(tab, :snare, 3)
  }

  wait(3s)
}

// Plays as a careful person would, trying each height in turn and throwing when the ring is lit.
pub fn follow_the_lights(tab: BrowserTab, until_chorus: Int) {
  var drum = 0
  while not figures(tab).has("Chorus {until_chorus}") {
    if tab.count(css(".staff")) == 0 { panic("the show ended early") }
    if tab.count(css(".lights:nth-child(n + 3) circle[cx='0']")) > 0 {
      aim(tab, Drum.all[drum % Drum.all.size], 4)
      while tab.count(css(".sight.open")) == 0 { tab.press("up") }
      tab.press("space")
      drum += 2
    }

    if tab.count(css(".waiting")) == 0 or tab.has_text(css(".advice"), "Nothing fits") {
      tab.press("n")
    }

    wait(250ms)
  }
}

// Where an element of the picture has been moved to.
pub fn position(tab: BrowserTab, selector: Str) -> (F64, F64) {
  transform = tab.attribute(css(selector), "transform") else panic("it has no transform")
  numbers = transform
    .replace("translate(", "")
    .replace(")", "")
    .split(' ')
    .list()
    .filter_map(word => word.to_float())
  (numbers[0], numbers[1])
}

// Reads the beats of a hand's dots off a ladder that has two columns.
pub fn dots(tab: BrowserTab, selector: Str, hand: Int) -> List<Int> {
  x = if hand == 1 { 94 } else { 218 }
  var beats = List<Int>()
  for rung, label in tab.texts(css(".rung")) {
    if tab.count(css("{selector}[cx='{x}'][cy='{17 * rung}']")) == 1 {
      beats.push(label.to_int() else panic("a rung is labeled with its beat"))
    }
  }

  beats
}
