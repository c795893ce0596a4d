// The screen where the glasses are tuned. bench_input.stet reads its pointers and keys.
import browser
import icons { Icon }
import ./bench_input
import ./game
import ./glass { Glass }
import ./hearing
import ./jug
import ./recital
import ./scale { glass_count, tuning_order }
import ./stage { Stage }
import ./stray_presses
import ./tuning
import ./wording

pub view Bench() {
  glass = tuning.glass else return

  <section
    class="screen fitted"
    on.pointerup={stray_presses.note_lift(event)}
    on.mouseup={stray_presses.note_lift(event)}
  >
    <hgroup>
      <h1>
        "Tune " <em class="note-{glass.note.name}">{glass.note.label}</em>
        " {glass.note.interval.label} {wording.reference_name(tuning.reference)}"
      </h1>
      <Progress/>
    </hgroup>
    <Stage
      glass={glass}
      reference={tuning.reference}
      standard={tuning.set.standard}
      plain_time={tuning.plain_time}
      is_eased={tuning.is_eased}
    />
    <div class="caption" role="status">
      if tuning.set.open is none { <Outcome glass={glass}/> } else { <Advice glass={glass}/> }
    </div>
    <div class="controls">
      if tuning.set.open is none {
        <NextButton/>
      } else if hearing.is_unheard {
        <ListenButton/>
      } else {
        <PourButton/>
      }
      <EaseButton/>
    </div>
  </section>
}

view Progress() {
  <ol class="progress" aria-label="Points for each glass">
    for turn, note in tuning_order key turn {
      <li
        class="note-{note.name}"
        aria-current={if turn == tuning.turn { "step" } else { "false" }}
      >
        <span>{note.label}</span>
        <b>
          if tuning.set.finished.get(turn) is some(glass) { "{glass.points()}" } else { "·" }
        </b>
      </li>
    }
  </ol>
}

view Advice(glass: Glass) {
  if hearing.is_unheard {
    <h2>"Your set is as you left it."</h2>
    <p>"Your browser needs a press before the glasses can sing."</p>
  } else if tuning.was_too_brief {
    <h2>"Not a drop yet."</h2>
    <p>{tuning.words.after_too_brief}</p>
  } else if glass.water == jug.brim {
    <h2>"It's full."</h2>
    <p>"You can {tuning.words.to_end.lower_ascii()} now."</p>
  } else if tuning.is_eased {
    <h2>"Easing…"</h2>
    <p>"{tuning.words.to_end} when the throbbing slows to a stop."</p>
  } else if tuning.is_holding {
    <h2>"Listen…"</h2>
    <p>"{tuning.words.to_end} when the throbbing slows to a stop. Ease to creep up on it."</p>
  } else {
    <h2>"Glass {tuning.turn + 1} of {glass_count}, the {glass.shape().label}"</h2>
    <p>
      "You get one pour. {tuning.words.to_go_on} until the throbbing stops, and ease as it slows."
    </p>
  }
}

view Outcome(glass: Glass) {
  <h2>
    "{wording.verdict(glass.points())} " <em>{glass.points().with_noun("point", "points")}</em>
  </h2>
  <p>{wording.outcome(glass, tuning.was_left, tuning.words)}</p>
}

// A phone may send no click for a long touch. Enter's own click could come after the sound, and so
// land on the pour button.
view ListenButton() {
  <button
    class="grand listen"
    autofocus
    on.click={hearing.ask()}
    on.touchend={hearing.ask()}
    on.keydown.enter.prevent={if not event.repeat { hearing.ask() }}
  >
    <Icon name={icons.volume_2}/>
    "Hear the glasses"
  </button>
}

// Having `on.pointermove` makes the button follow a pointer that slides off it.
view PourButton() {
  var appeared_at = window.performance.now()

  <button
    id="pour"
    class="primary grand pour"
    class.held={tuning.is_holding}
    autofocus
    on.pointerdown={bench_input.pointer_down_on_pour(event)}
    on.mousedown={
      if stray_presses.is_double_tap_on_pour(event, @appeared_at) {
        tuning.take_back_tap(event.time_stamp)
      }
    }
    on.pointermove={bench_input.pointer_move(event)}
    on.pointercancel={bench_input.pointer_cancel(event)}
    on.contextmenu.prevent={}
    on.keydown.enter.prevent={bench_input.enter_on_pour(event)}
    on.click={bench_input.click_on_pour(event)}
  >
    <Icon name={icons.droplet}/>
    if tuning.is_tap_to_pour and tuning.is_holding {
      "Stop pouring"
    } else {
      {tuning.words.to_start}
    }
    <kbd aria-hidden="true">"Space"</kbd>
  </button>
}

// Preventing `mousedown` keeps the focus from coming here.
view EaseButton() {
  <button
    id="ease"
    class="grand ease"
    aria-pressed={tuning.is_eased}
    aria-keyshortcuts="E"
    disabled={not tuning.is_holding}
    on.pointerdown={bench_input.pointer_down_on_ease(event)}
    on.mousedown.prevent={}
    on.contextmenu.prevent={}
    on.click={bench_input.click_on_ease(event)}
  >
    "Ease"
    <kbd aria-hidden="true">"E"</kbd>
  </button>
}

fn go_on() {
  if tuning.set.is_complete() {
    game.finish()
    recital.play(:this_set)
  } else {
    tuning.take_next_glass()
  }
}

view NextButton() {
  var was_pressed = false

  <button
    class="grand"
    disabled={stray_presses.settle.running}
    autofocus={not stray_presses.settle.running}
    on.pointerdown={@was_pressed = true}
    on.click={if not stray_presses.is_leftover_click(event, @was_pressed) { go_on() }}
  >
    if tuning.set.is_complete() { "Hear them play" } else { "Next glass" }
    <Icon name={icons.arrow_right}/>
  </button>
}
