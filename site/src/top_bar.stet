// The bar along the top, with Start over and three of the switches.
import icons { Icon }
import widgets/dialog
import ./game
import ./settings
import ./tuning

action ask_to_start_over() {
  skip if running

  if not tuning.set.finished.is_empty() {
    detail = "The glasses that you've tuned will be put away."
    if not await dialog.confirm("Start over?", detail: detail, accept: "Put them away") { return }
  }

  game.start_over()
}

pub view TopBar() {
  <header>
    if game.screen != :welcome {
      <span class="title">"Pour Until It " <em>"Sings"</em></span>
      <button class="ghost" disabled={tuning.is_holding} on.click={ask_to_start_over()}>
        <Icon name={icons.rotate_ccw}/>
        "Start over"
      </button>
    }
    <button
      class="ghost"
      title="Hide the knot of light that shows the throb"
      aria-pressed={settings.is_ears_only}
      on.click={settings.set_ears_only(not settings.is_ears_only)}
    >
      <Icon name={icons.ear}/>
      "Ears only"
    </button>
    <button
      class="ghost"
      title="Press once to start a pour, and again to stop it"
      aria-pressed={tuning.is_tap_to_pour}
      disabled={tuning.is_holding}
      on.click={settings.set_tap_to_pour(not settings.is_tap_to_pour)}
    >
      <Icon name={icons.pointer}/>
      "Tap to pour"
    </button>
    <button
      class="ghost"
      aria-pressed={settings.is_muted}
      on.click={settings.set_muted(not settings.is_muted)}
    >
      <Icon name={if settings.is_muted { icons.volume_x } else { icons.volume_2 }}/>
      "Mute"
    </button>
    <dialog.ConfirmDialog/>
  </header>
}
