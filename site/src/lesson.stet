// The page pours a spare glass by itself, to show what to listen for.
import ./game
import ./glass { Glass }
import ./glass_set
import ./jug
import ./pace { Elapsed, Pace }
import ./scale { Note }
import ./settings
import ./stage { Stage }
import ./stray_presses
import ./tuning
import ./wording { Directions }

table Example | note: Note | heading: Str                       | throb: Str {
  unison      | :do        | "What to listen for"               | "throb"
  third       | :la        | "Listen for a faint, high shimmer" | "shimmer"
}

// A glass is measured from the maker's, so this one serves at either pitch.
const pure_fa = glass_set.flawless(:house).glass_for(:fa)

const true_after = 12_000
const pause_before = 3s

// The last second's water is eased, and so takes five.
const eases_at = 11_000
const stops_at = 16_000

// How long the pour has really run, with eased time counted in full.
var poured_for: Elapsed = 0
var replays = 0
var example = Example.unison

live is_over = @poured_for == stops_at
pub live is_eased = eases_at <= @poured_for < stops_at
pub live plain_time = if @is_over { 0 } else { plain_time_at(@poured_for) }
live water = jug.water_after(plain_time_at(@poured_for))

// This is none for the unison, which is tuned against the maker's glass.
live reference: Glass? = if @example == :third { pure_fa } else { none }

pub live glass = Glass {
  note: @example.note,
  reference: @reference?.pitch() else glass_set.makers_pitch,
  true_after,
  water: @water,
}

fn plain_time_at(now: Elapsed) -> Int {
  var pace = Pace()
  pace.switch(eases_at)
  pace.plain_time(now)
}

task pour {
  restart on game.screen, @replays, @example

  @poured_for = 0
  if game.screen != :lesson {
    @example = :unison
    return
  }

  await sleep(pause_before)
  var last_frame = await Window.next_frame()
  var elapsed = 0.0
  while not @is_over {
    now = await Window.next_frame()

    // A hidden tab gets no frames, and the lesson waits for it.
    elapsed += min(now - last_frame, 250.0)
    last_frame = now

    // One frame shows the very moment of easing, and the next makes up the time.
    @poured_for = elapsed.round().to_int_clamped(0, if @is_eased { stops_at } else { eases_at })
  }
}

fn commentary(example: Example, elapsed: Elapsed, words: Directions) -> (Text, Text) {
  match elapsed {
    0..=5499 if example == :third =>
      ("La, a third above Fa", "Its throb is a faint, high shimmer, far above the two notes.")
    0 => ("Two glasses, out of tune", "The dry one is too high, and together they buzz.")
    1..=5499 => ("Water lowers the pitch", "As the two draw closer, the buzz opens into a throb.")
    5500..=9499 => ("The {example.throb} slows", "{words.to_go_on}, and listen to it stretch out.")
    _ if elapsed < eases_at => ("Slower, and slower…", "It's nearly there.")
    _ if elapsed < stops_at =>
      ("Easing…", "The jug tips back to ease the stream, and creeps up on the note.")
    else => ("Still. {words.to_end}!", "Any more water, and the {example.throb} would come back.")
  }
}

pub view Lesson() {
  live (headline, detail) = commentary(@example, @poured_for, tuning.words)
  live other: Example = if @example == :third { :unison } else { :third }

  <section class="screen fitted">
    <hgroup>
      <h1>{@example.heading}</h1>
      <p class="rate">"{@glass.throb_rate(settings.standard).to_fixed(1)} throbs a second"</p>
    </hgroup>
    <Stage
      glass={@glass}
      reference={@reference}
      standard={settings.standard}
      plain_time={@plain_time}
      is_eased={@is_eased}
    />
    <div class="caption" role="status"><h2>{@headline}</h2><p>{@detail}</p></div>
    <div class="buttons">
      <button
        class="primary grand"
        autofocus
        on.click={if not stray_presses.is_double_tap_into_lesson(event) { game.start() }}
      >
        "Start tuning"
      </button>
      <button class="grand lesser" on.click={@replays += 1}>"Again"</button>
      <button
        class="grand lesser other"
        on.click={if not stray_presses.is_double_tap_into_lesson(event) { @example = @other }}
      >
        "Hear a {@other.name}"
      </button>
    </div>
  </section>
}
