// The screen where the glasses are tuned.
import browser
import icons { Icon }
import page
import ./game
import ./glass { Glass }
import ./hearing
import ./jug
import ./recital
import ./scale { glass_count, tuning_order }
import ./stage { Stage }
import ./stray_presses
import ./wording

pub view Bench() {
  glass = game.glass else return

  <section
    class="screen fitted"
    on.pointerup={stray_presses.note_lift(event)}
    on.mouseup={stray_presses.note_lift(event)}
  >
    <hgroup>
      <h1>
        "Tune " <em class="note-{glass.note.name}">{glass.note.label}</em>
        " {glass.note.interval.label} {wording.reference_name(game.reference)}"
      </h1>
      <Progress/>
    </hgroup>
    <Stage
      glass={glass}
      reference={game.reference}
      standard={game.set.standard}
      held_for={game.held_for}
      is_eased={game.is_eased}
    />
    <div class="caption" role="status">
      if game.set.open is none { <Outcome glass={glass}/> } else { <Advice glass={glass}/> }
    </div>
    <div class="controls">
      if game.set.open is none {
        <NextButton/>
      } else if hearing.is_unheard {
        <ListenButton/>
      } else {
        <PourButton/>
      }
      <EaseButton/>
    </div>
  </section>
}

view Progress() {
  <ol class="progress" aria-label="Points for each glass">
    for turn, note in tuning_order key turn {
      <li class="note-{note.name}" aria-current={if turn == game.turn { "step" } else { "false" }}>
        <span>{note.label}</span>
        <b>
          if game.set.finished.get(turn) is some(glass) { "{glass.points()}" } else { "·" }
        </b>
      </li>
    }
  </ol>
}

view Advice(glass: Glass) {
  if hearing.is_unheard {
    <h2>"Your set is as you left it."</h2>
    <p>"Your browser needs a press before the glasses can sing."</p>
  } else if game.was_too_brief {
    <h2>"Not a drop yet."</h2>
    <p>{game.words.after_too_brief}</p>
  } else if glass.water == jug.brim {
    <h2>"It's full."</h2>
    <p>"You can {game.words.to_end.lower_ascii()} now."</p>
  } else if game.is_eased {
    <h2>"Easing…"</h2>
    <p>"{game.words.to_end} when the throbbing slows to a stop."</p>
  } else if game.is_holding {
    <h2>"Listen…"</h2>
    <p>"{game.words.to_end} when the throbbing slows to a stop. Ease to creep up on it."</p>
  } else {
    <h2>"Glass {game.turn + 1} of {glass_count}, the {glass.shape().label}"</h2>
    <p>
      "You get one pour. {game.words.to_go_on} until the throbbing stops, and ease as it slows."
    </p>
  }
}

view Outcome(glass: Glass) {
  <h2>
    "{wording.verdict(glass.points())} " <em>{glass.points().with_noun("point", "points")}</em>
  </h2>
  <p>{wording.outcome(glass, game.was_left, game.words)}</p>
}

// A phone may send no click for a long touch. Enter's own click could come after the sound, and so
// land on the pour button.
view ListenButton() {
  <button
    class="grand listen"
    autofocus
    on.click={hearing.ask()}
    on.touchend={hearing.ask()}
    on.keydown.enter.prevent={if not event.repeat { hearing.ask() }}
  >
    <Icon name={icons.volume_2}/>
    "Hear the glasses"
  </button>
}

fn grip_of(event: PointerEvent) -> game.Grip {
  if event.touch or event.pen { :pointer(event.id) } else { :mouse }
}

// A keyboard has two keys that are named Enter, and a key's name can change while it's down.
fn grip_of_key(event: KeyEvent) -> game.Grip {
  :key(if event.code.is_empty() { event.key } else { event.code })
}

// The focus comes to the button, so that Enter can stop a pour that something else started.
fn press(grip: game.Grip, now: F64) {
  game.press(grip, now)
  if game.is_holding { Window.focus("pour") }
}

fn is_on(selector: Str, x: F64, y: F64) -> Bool {
  page.rect(selector) is some(box)
    and box.x <= x < box.x + box.width
    and box.y <= y < box.y + box.height
}

fn spot_at(x: F64, y: F64) -> game.Spot {
  if is_on("#pour", x, y) { return :pour_button }
  if is_on("#ease", x, y) { :ease_button } else { :elsewhere }
}

data Move { x: F64, y: F64, time: F64 }

// A browser gathers a frame's moves into one event. On a slow screen, the move that reached a
// button may be well before the last of them. Not every browser lists them.
fn moves_in(event: PointerEvent) -> List<Move> {
  if browser.event_of(event.handle)?.as<browser.PointerEvent>() is some(whole)
      and whole.supports("getCoalescedEvents") {
    moves = whole.get_coalesced_events()
    if moves.size > 1 {
      return moves.map(move => Move { x: move.client_x, y: move.client_y, time: move.time_stamp })
    }
  }

  [Move { x: event.client_x, y: event.client_y, time: event.time_stamp }]
}

// A mouse sends no `pointerup` until all of its buttons are up, and tells of the others as moves.
// `mouseup` is no use here, since a browser sends one for a finger's tap too.
fn has_only_other_buttons_down(event: PointerEvent) -> Bool {
  browser.event_of(event.handle)?.as<browser.PointerEvent>() is some(whole)
    and whole.buttons != 0
    and (whole.buttons & 1) == 0
}

fn follow(event: PointerEvent) {
  if not game.is_holding { return }
  grip = grip_of(event)
  for move in moves_in(event) { game.slide(grip, spot_at(move.x, move.y), move.time) }
  if grip == :mouse and has_only_other_buttons_down(event) { game.release(grip, event.time_stamp) }
}

// Having `on.pointermove` makes the button follow a pointer that slides off it.
view PourButton() {
  var appeared_at = window.performance.now()

  <button
    id="pour"
    class="primary grand pour"
    class.held={game.is_holding}
    autofocus
    on.pointerdown={if event.button == 0 { press(grip_of(event), event.time_stamp) }}
    on.mousedown={
      if stray_presses.is_double_tap_on_pour(event, @appeared_at) {
        game.take_back_tap(event.time_stamp)
      }
    }
    on.pointermove={follow(event)}
    on.pointercancel={game.lose_grip(grip_of(event), event.time_stamp)}
    on.contextmenu.prevent={}
    on.keydown.enter.prevent={if not event.repeat { press(grip_of_key(event), event.time_stamp) }}
    on.click={
      if not stray_presses.is_from_pointer(event) and game.is_tap_to_pour {
        press(:latch, event.time_stamp)
      }
    }
  >
    <Icon name={icons.droplet}/>
    if game.is_tap_to_pour and game.is_holding { "Stop pouring" } else { {game.words.to_start} }
    <kbd aria-hidden="true">"Space"</kbd>
  </button>
}

fn switch_ease(now: F64) {
  game.switch_ease(now)
  if game.is_holding { Window.focus("pour") }
}

// A second finger sends no click, so a pointer counts as it goes down. Preventing `mousedown` keeps
// the focus from coming here.
view EaseButton() {
  <button
    id="ease"
    class="grand ease"
    aria-pressed={game.is_eased}
    aria-keyshortcuts="E"
    disabled={not game.is_holding}
    on.pointerdown={if event.button == 0 { switch_ease(event.time_stamp) }}
    on.mousedown.prevent={}
    on.contextmenu.prevent={}
    on.click={if not stray_presses.is_from_pointer(event) { switch_ease(event.time_stamp) }}
  >
    "Ease"
    <kbd aria-hidden="true">"E"</kbd>
  </button>
}

fn go_on() {
  if game.set.is_complete() {
    game.finish()
    recital.play(:own_set)
  } else {
    game.move_on()
  }
}

view NextButton() {
  var was_pressed = false

  <button
    class="grand"
    disabled={stray_presses.settle.running}
    autofocus={not stray_presses.settle.running}
    on.pointerdown={@was_pressed = true}
    on.click={if not stray_presses.is_leftover_click(event, @was_pressed) { go_on() }}
  >
    if game.set.is_complete() { "Hear them play" } else { "Next glass" }
    <Icon name={icons.arrow_right}/>
  </button>
}

// The whole page hears this, since a pen's press can stop the pour button from following the mouse.
pub fn pointer_up(event: PointerEvent) { game.release(grip_of(event), event.time_stamp) }

// A layout that isn't Latin has no E, so the key in E's place on a US keyboard stands in for it.
fn is_ease_key(event: KeyEvent) -> Bool {
  if event.key is "e" | "E" { return true }
  event.code == "KeyE"
    and RegExp(`^(?!\p{sc=Latin}|\p{sc=Common})\p{Alphabetic}$`, "u").test(event.key)
}

// Space pours wherever the focus is. The page hears keys, since the bench may not have the focus.
pub fn key_down(event: KeyEvent) {
  // Tab could take the focus out of the page, which would end the pour.
  if game.is_holding and event.key == "Tab" { event.prevent_default() }

  if is_ease_key(event) and not (event.repeat or event.ctrl or event.meta or event.alt) {
    switch_ease(event.time_stamp)
  }

  does_space_pour = game.set.open is not none
  stray_presses.key_down(event, does_space_pour)
  if event.key == " " and not event.repeat and does_space_pour {
    event.prevent_default()
    if hearing.is_unheard { hearing.ask() } else { press(grip_of_key(event), event.time_stamp) }
  }
}

pub fn key_up(event: KeyEvent) {
  stray_presses.key_up(event)
  game.release(grip_of_key(event), event.time_stamp)
}
