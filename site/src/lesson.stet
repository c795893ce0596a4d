// The page pours a spare glass by itself, to show what to listen for.
import ./game
import ./glass { Glass }
import ./jug
import ./stage { Stage }
import ./wording { Directions }

const true_after = 12_000
const pause_before = 3s

var poured_for = 0
var replays = 0

live is_over = @poured_for == true_after
pub live held_for = if @is_over { 0 } else { @poured_for }
pub live glass = Glass { note: :do, reference: 0, true_after, water: jug.water_after(@poured_for) }

task pour {
  restart on game.screen, @replays

  @poured_for = 0
  if game.screen != :lesson { return }
  await sleep(pause_before)
  var last_frame = await Window.next_frame()
  while not @is_over {
    now = await Window.next_frame()

    // A hidden tab gets no frames, and the lesson waits for it.
    step = (now - last_frame).round().to_int_clamped(0, 250)
    @poured_for = min(@poured_for + step, true_after)
    last_frame = now
  }
}

fn commentary(held: Int, words: Directions) -> (Text, Text) {
  match held {
    0 => ("Two glasses, out of tune", "The dry one is too high, and together they buzz.")
    1..=5499 => ("Water lowers the pitch", "As the two draw closer, the buzz opens into a throb.")
    5500..=9499 => ("The throb slows", "{words.to_go_on}, and listen to it stretch out.")
    _ if held < true_after => ("Slower, and slower…", "It's nearly there.")
    else => ("Still. {words.to_end}!", "Any more water, and the throb would come back.")
  }
}

pub view Lesson() {
  live (headline, detail) = commentary(@poured_for, game.words)

  <section class="screen fitted">
    <hgroup>
      <h1>"What to listen for"</h1>
      <p class="rate">"{@glass.throb_rate().to_fixed(1)} throbs a second"</p>
    </hgroup>
    <Stage glass={@glass} reference={none} held_for={@held_for}/>
    <div class="caption" role="status"><h2>{@headline}</h2><p>{@detail}</p></div>
    <div class="buttons">
      <button class="primary grand" autofocus on.click={game.start()}>"Start tuning"</button>
      <button class="grand lesser" on.click={@replays += 1}>"Again"</button>
    </div>
  </section>
}
