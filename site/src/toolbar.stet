// The buttons that are always to hand, and the help that one of them opens.
import icons { Icon }
import widgets/dialog
import widgets/shortcuts
import ./doubles
import ./game
import ./keys
import ./show { chorus_beats }

pub view Toolbar() {
  var shows_help = false

  // A show that's waiting for its first throw wasn't paused, so its stage is live at once.
  fn close_help() {
    @shows_help = false
    if game.takes_throws { Window.focus("stage") }
  }

  <div class="toolbar">
    <button
      class="ghost icon"
      aria-label="How to play"
      data-tip="How to play"
      on.click={
        game.pause()
        @shows_help = true
      }
    >
      <Icon name={icons.circle_question_mark}/>
    </button>
    <button
      class="ghost icon"
      aria-label="Mute"
      data-tip="Mute"
      data-tip-keys="M"
      aria-pressed={game.is_muted}
      on.click={game.toggle_mute()}
    >
      <Icon name={if game.is_muted { icons.volume_x } else { icons.volume_2 }}/>
    </button>
    <button
      class="ghost icon"
      aria-label="Pause"
      data-tip="Pause"
      data-tip-keys="P"
      disabled={not game.can_pause}
      on.click={game.pause()}
    >
      <Icon name={icons.pause}/>
    </button>
  </div>
  if @shows_help {
    // The dialog hears a click on its button or its backdrop after that has closed it.
    <Help on.close={close_help()} on.click={if not @shows_help { doubles.note_opener(event) }}/>
  }
}

view Help(on.close, ...dialog) {
  // A finger that was already on the stage can make a show's first throw behind the help.
  task hold_show {
    run while game.can_pause

    game.pause()
  }

  <dialog.Dialog aria-label="The rules" on.close={on.close()} ...>
    <h2 tabindex="-1" autofocus>"How to play"</h2>
    <ol>
      <li>
        <b>"Aim. "</b>
        "Point above a drum. Each line is a height, and its number is how many beats the ball takes "
        "from hand to hand. It strikes the drum one beat before it’s caught."
      </li>
      <li>
        <b>"Throw on a light. "</b>
        "Click, or lift your finger, as a light reaches the ring. The ball then goes round all the "
        "hands there are so far, forever. If any hand would ever have to catch two balls on one "
        "beat, the throw is refused, and that’s a drop."
      </li>
      <li>
        <b>"Mix the heights. "</b>
        "Every strike earns a point for each different height in the air. Low balls strike more "
        "often, and high ones leave more room."
      </li>
      <li>
        <b>"Keep up. "</b>
        "Every {chorus_beats} beats, a chorus adds an arm and a ball. The show ends at the third "
        "drop, or when a chorus ends with two or more balls waiting."
      </li>
      <li>
        <b>"Call a ball back. "</b>
        "Click or tap it in the list, or reach it with Tab and press Enter. It flies on to its next "
        "catch, and then waits to be thrown again. Calls are free, but come one at a time, and not "
        "for the only ball in the air or with four waiting. If two or more are waiting and nothing "
        "fits, the best ball to call is marked."
      </li>
      <li>
        <b>"Keep a called ball. "</b>
        "If you change your mind before its last catch, press it in the list again, or press K. It "
        "stays in the pattern as if you’d never called it. Keeping is free, but it’s too late once "
        "you’ve thrown a ball that it would clash with."
      </li>
    </ol>
    <shortcuts.Sheet class="keys" commands={keys.all_commands}/>
    <button class="primary" on.click={on.close()}>"Got it"</button>
  </dialog.Dialog>
}
