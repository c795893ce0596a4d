// A game of tuning wineglasses by ear.
must be proved

import site
import ./bench { Bench }
import ./bench_input
import ./cupboard { Cupboard, RandomCupboard }
import ./finale { Finale }
import ./game
import ./glassware
import ./glass_set { GlassSet }
import ./hearing
import ./keeping
import ./lesson { Lesson }
import ./notice_board { NoticeBoard }
import ./recital
import ./settings
import ./speaker { Duet, Speaker }
import ./top_bar { TopBar }
import ./tuning
import ./web_speaker { WebSpeaker }
import ./welcome { Welcome }

const config = site.Config { base: "./" }

with Cupboard = RandomCupboard {}
with Speaker = WebSpeaker {}

// Every note goes through the one function that's proved to sound a glass as it was poured.
claim never uses Speaker.ring except [speaker.ring_glass]

// Water is added only by holding the jug, or in making a new set from a list of pours.
claim never uses GlassSet.fill_to except [tuning.pour_until, glass_set.poured]

var is_in_view = Window.is_visible()

live duet: Duet? = match game.screen {
  :bench => tuning.glass.map(
    glass => speaker.duet(glass, tuning.set.standard, tuning.plain_time, tuning.is_eased)
  )
  :lesson => speaker.duet(lesson.glass, settings.standard, lesson.plain_time, lesson.is_eased)
  :welcome | :finale => none
}

live is_silenced = settings.is_muted or not @is_in_view

task keep_singing {
  restart on @duet

  Speaker.sing(@duet)
}

task keep_volume {
  restart on @is_silenced

  Speaker.set_muted(@is_silenced)
}

task notice_sound {
  run while game.screen == :bench and tuning.set.open is not none and not tuning.is_holding

  loop {
    hearing.check_sound()
    await sleep(50ms)
  }
}

task watch_visibility {
  loop {
    await Window.wait_for(["visibilitychange"])
    @is_in_view = Window.is_visible()
  }
}

fn key_down(event: KeyEvent) {
  match game.screen {
    :bench => bench_input.key_down(event)
    :welcome | :finale => recital.key_down(event)
    :lesson => {}
  }
}

// The page doesn't hear a key go down in a dialog, so it ignores one that comes up there.
fn key_up(event: KeyEvent) {
  if game.screen == :bench and Window.find("dialog[open]", "").is_empty() {
    bench_input.key_up(event)
  }
}

// The browser's menu would take away the hand that's holding the jug, so a pour keeps it shut.
view Page() {
  <main
    class="dark"
    on.keydown={key_down(event)}
    on.keyup={key_up(event)}
    on.pointerup={bench_input.pointer_up(event)}
    on.contextmenu={if tuning.is_holding { event.prevent_default() }}
  >
    <glassware.Gradients/>
    <TopBar/>
    match game.screen {
      :welcome => <Welcome/>
      :lesson => <Lesson/>
      :bench => <Bench/>
      :finale => <Finale/>
    }
    <NoticeBoard/>
  </main>
}
