// The Concert pitch switch, which the first screen and the last both show.
import ./settings

// A browser gives a checkbox only Space, and Enter works the page's other switches.
pub view PitchSwitch(hint: Str) {
  live is_on = settings.standard == :concert

  <div class="pitch">
    <label>
      <input
        type="checkbox"
        role="switch"
        aria-describedby="pitch-hint"
        checked={@is_on}
        on.change={settings.set_concert_pitch(checked)}
        on.keydown.enter={if not event.repeat { settings.set_concert_pitch(not @is_on) }}
      />
      "Concert pitch"
    </label>
    <small id="pitch-hint">{hint}</small>
  </div>
}
