// Sending a set to a friend, and opening one that was sent.
import browser
import icons { Icon }
import router
import widgets/dialog
import widgets/toasts
import ./game
import ./set_code

task open_sent_set {
  code = router.query("set") else return
  if set_code.read(code) is some(set) {
    game.receive(set)
  } else {
    toasts.show("That link's set of glasses is broken, but you can tune your own.", kind: :warning)
  }

  // The address keeps the set for as long as it's on show, so that a reload finds it again.
  await until not game.is_friends_set
  router.replace("?")
}

pub view ShareButton() {
  var uncopied_link: Text? = none

  action copy_link() {
    skip if running

    link = "{window.location.origin}{window.location.pathname}?set={set_code.write(game.shown_set)}"
    if await Clipboard.write(link) {
      toasts.show("Link copied. Whoever opens it can play these glasses.", kind: :success)
    } else {
      @uncopied_link = link
    }
  }

  <button class="grand lesser" on.click={copy_link()}>
    <Icon name={icons.link}/>"Copy a link"
  </button>
  if @uncopied_link is some(link) {
    <dialog.Dialog aria-label="A link to this set" on.close={@uncopied_link = none}>
      <label>
        "This browser wouldn't copy the link, so here it is." <input readonly value={link}/>
      </label>
      <footer><button on.click={@uncopied_link = none}>"Close"</button></footer>
    </dialog.Dialog>
  }
}
