// The first screen.
import ./game
import ./pitch_switch { PitchSwitch }
import ./shelf { Shelf }
import ./stray_presses
import ./tuning

fn open_lesson(click: PointerEvent) {
  stray_presses.note_tap_into_lesson(click)
  game.open_lesson()
}

pub view Welcome() {
  <section class="screen">
    <hgroup>
      <h1>"Pour Until It " <em>"Sings"</em></h1>
      <p>
        "Tune eight wineglasses with a jug of water and your ears, then hear them play. Turn your sound on. "
        "Wireless headphones can lag."
      </p>
    </hgroup>
    <Shelf/>
    <div class="buttons">
      <button class="primary grand" on.click={game.start()}>"Start tuning"</button>
      <button class="grand lesser" on.click={open_lesson(event)}>"Show me how"</button>
      <PitchSwitch hint="Puts La at 440 Hz."/>
    </div>
    <ol class="how">
      <li>
        <b>"{tuning.words.to_start}."</b>
        " Two glasses sing together, and water lowers the pitch of yours."
      </li>
      <li>
        <b>"Listen to the throb."</b>
        " It slows as the two come into tune. {tuning.words.to_end} when it's still."
      </li>
      <li>
        <b>"Ease the stream."</b>
        " {tuning.words.to_ease} to slow the water, and creep up on the note."
      </li>
      <li>
        <b>"One pour each."</b> " Your glass becomes the next one's reference, flaws and all."
      </li>
    </ol>
  </section>
}
