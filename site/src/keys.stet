// Playing from the keyboard.
import widgets/shortcuts { Command }
import ./game
import ./kit { Drum }
import ./show { Aim }
import ./throws { highest, lowest }
import ./vacancies

pub type Order = left | right | higher | lower | throw | call | keep | hurry | pause | mute

const playing_commands: List<Command<Order>> = [
  Command { id: Order.left, label: "Aim one drum left", keys: "left" },
  Command { id: Order.right, label: "Aim one drum right", keys: "right" },
  Command { id: Order.higher, label: "Aim higher", keys: "up" },
  Command { id: Order.lower, label: "Aim lower", keys: "down" },
  Command { id: Order.throw, label: "Throw", keys: "space" },
  Command { id: Order.call, label: "Call the marked ball", keys: "b" },
  Command { id: Order.keep, label: "Keep the called ball", keys: "k" },
  Command { id: Order.hurry, label: "Next chorus", keys: "n" },
]

const general_commands: List<Command<Order>> = [
  Command { id: Order.pause, label: "Pause", keys: "p" },
  Command { id: Order.mute, label: "Mute", keys: "m" },
]

pub const all_commands = playing_commands + general_commands

var listener = shortcuts.Listener()

pub fn press(event: KeyEvent) {
  if leaves_list(event) { vacancies.forget_focus() }
  if vacancies.is_late_space(event) {
    event.prevent_default()
    return
  }

  // A space bar that's still down when a card appears would press its button.
  if event.key == " " and event.repeat and not game.is_in_lobby { event.prevent_default() }

  // While no throw can be made, the space bar and the arrows are left to press buttons and scroll.
  commands = if game.takes_throws { all_commands } else { general_commands }
  order = @listener.press(event, commands) else return
  match order {
    :left => nudge(-1, 0)
    :right => nudge(1, 0)
    :higher => nudge(0, 1)
    :lower => nudge(0, -1)
    _ if event.repeat => {}
    :call => game.call_marked()
    :keep => game.keep()
    :hurry => game.hurry()
    :pause => if game.is_paused { game.resume() } else { game.pause() }
    :mute => game.toggle_mute()
    :throw => game.let_go()
  }
}

// On a button that calls or keeps a ball, the space bar presses the button and doesn't throw.
pub fn press_on_call_button(event: KeyEvent) {
  if event.key == " " and not event.repeat and not vacancies.is_late_space(event) {
    event.stop_propagation()
  }

  if leaves_list(event) { Window.focus("stage") }
}

// Someone who aims again is about to throw.
fn leaves_list(event: KeyEvent) -> Bool { event.key.starts_with("Arrow") or event.key == "Escape" }

fn nudge(drums: Int, beats: Int) {
  drum = Drum.all.get(Int(game.aim.drum) + drums) else game.aim.drum
  game.take_aim(Aim { drum, height: (game.aim.height + beats).clamp(lowest, highest) })
}
