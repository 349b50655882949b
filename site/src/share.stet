// A button that copies a link to the pattern on the stage.
import browser
import icons { Icon }
import router
import widgets/toasts
import ./game
import ./link

action copy_link() {
  skip if running

  pattern = if game.is_in_lobby { game.lobby.pattern } else { game.performance.lasting_pattern() }
  text = link.encode(pattern) else {
    toasts.show("This pattern is too large for a link.")
    return
  }

  if await Clipboard.write("{window.location.origin}{window.location.pathname}?pattern={text}") {
    toasts.show("Copied a link to your pattern.", kind: :success)
  } else {
    router.replace("?pattern={text}")
    toasts.show("This browser wouldn’t copy the link, so it’s in the address bar.")
  }
}

pub view ShareButton() {
  <button on.click={copy_link()}><Icon name={icons.link}/>"Copy link"</button>
}
