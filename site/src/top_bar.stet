// The bar along the top, and the choices that are made there.
import icons { Icon }
import storage
import widgets/dialog
import ./game

// This isn't saved, so that nobody comes back to a page that seems broken.
pub var is_sound_on = true

live saved_ears_only = storage.slot("ears-only", false)
pub live is_ears_only = @saved_ears_only.value

action start_over() {
  skip if running

  if not game.own_set.finished.is_empty() {
    detail = "The glasses that you've tuned will be put away."
    if not await dialog.confirm("Start over?", detail: detail, accept: "Put them away") { return }
  }

  game.leave()
}

pub view TopBar() {
  <header>
    if game.screen != :welcome {
      <span class="title">"Pour Until It " <em>"Sings"</em></span>
      <button class="ghost" disabled={game.is_holding} on.click={start_over()}>
        <Icon name={icons.rotate_ccw}/>
        "Start over"
      </button>
    }
    <button
      class="ghost"
      title="Hide the knot of light that shows the throb"
      aria-pressed={@is_ears_only}
      on.click={@saved_ears_only.set(not @is_ears_only)}
    >
      <Icon name={icons.ear}/>
      "Ears only"
    </button>
    <button
      class="ghost"
      title="Press once to start a pour, and again to stop it"
      aria-pressed={game.is_tap_to_pour}
      disabled={game.is_holding}
      on.click={game.switch_tap_to_pour()}
    >
      <Icon name={icons.pointer}/>
      "Tap to pour"
    </button>
    <button
      class="ghost"
      aria-pressed={not @is_sound_on}
      on.click={@is_sound_on = not @is_sound_on}
    >
      <Icon name={if @is_sound_on { icons.volume_2 } else { icons.volume_x }}/>
      "Mute"
    </button>
    <dialog.ConfirmDialog/>
  </header>
}
