// The page pours a spare glass by itself, to show what to listen for.
import ./game
import ./glass { Glass }
import ./jug
import ./pace { Elapsed, Pace }
import ./stage { Stage }
import ./wording { Directions }

const true_after = 12_000
const pause_before = 3s

// The last second's water is eased, and so takes five.
const eases_at = 11_000
const stops_at = 16_000

var poured_for: Elapsed = 0
var replays = 0

live is_over = @poured_for == stops_at
pub live is_eased = eases_at <= @poured_for < stops_at
pub live held_for = if @is_over { 0 } else { plain_time(@poured_for) }
live water = jug.water_after(plain_time(@poured_for))
pub live glass = Glass { note: :do, reference: 0, true_after, water: @water }

fn plain_time(now: Elapsed) -> Int {
  var pace = Pace()
  pace.switch(eases_at)
  pace.plain_time(now)
}

task pour {
  restart on game.screen, @replays

  @poured_for = 0
  if game.screen != :lesson { return }
  await sleep(pause_before)
  var last_frame = await Window.next_frame()
  var elapsed = 0.0
  while not @is_over {
    now = await Window.next_frame()

    // A hidden tab gets no frames, and the lesson waits for it.
    elapsed += min(now - last_frame, 250.0)
    last_frame = now

    // One frame shows the very moment of easing, and the next makes up the time.
    @poured_for = elapsed.round().to_int_clamped(0, if @is_eased { stops_at } else { eases_at })
  }
}

fn commentary(held: Int, words: Directions) -> (Text, Text) {
  match held {
    0 => ("Two glasses, out of tune", "The dry one is too high, and together they buzz.")
    1..=5499 => ("Water lowers the pitch", "As the two draw closer, the buzz opens into a throb.")
    5500..=9499 => ("The throb slows", "{words.to_go_on}, and listen to it stretch out.")
    _ if held < eases_at => ("Slower, and slower…", "It's nearly there.")
    _ if held < stops_at =>
      ("Easing…", "The jug tips back to ease the stream, and creeps up on the note.")
    else => ("Still. {words.to_end}!", "Any more water, and the throb would come back.")
  }
}

pub view Lesson() {
  live (headline, detail) = commentary(@poured_for, game.words)

  <section class="screen fitted">
    <hgroup>
      <h1>"What to listen for"</h1>
      <p class="rate">"{@glass.throb_rate().to_fixed(1)} throbs a second"</p>
    </hgroup>
    <Stage glass={@glass} reference={none} held_for={@held_for} is_eased={@is_eased}/>
    <div class="caption" role="status"><h2>{@headline}</h2><p>{@detail}</p></div>
    <div class="buttons">
      <button class="primary grand" autofocus on.click={game.start()}>"Start tuning"</button>
      <button class="grand lesser" on.click={@replays += 1}>"Again"</button>
    </div>
  </section>
}
