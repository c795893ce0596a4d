// The last screen, where the finished set plays.
import icons { Icon }
import ./best
import ./game
import ./glass { full_marks }
import ./keeping
import ./pitch_switch { PitchSwitch }
import ./recital { Players }
import ./report { Report }
import ./scale { glass_count }
import ./sharing { ShareButton }
import ./shelf { Shelf }
import ./stray_presses
import ./tunes { Tune }
import ./wording

pub view Finale() {
  <section class="screen" class.settling={stray_presses.settle.running}>
    <hgroup>
      if game.is_friends_set {
        <p>"Someone tuned these glasses by ear, and sent them to you."</p>
      }
      <h1>{wording.rank(game.shown_set.score())}</h1>
      <p class="score"><b>"{game.shown_set.score()}"</b> " of {full_marks * glass_count} points"</p>
      if not game.is_friends_set { <Best/> }
    </hgroup>
    <Shelf/>
    <Programme/>
    <Report glasses={game.shown_set.finished}/>
    <div class="buttons">
      if game.is_friends_set and keeping.kept_place is not none {
        <button class="primary grand" on.click={go_back()}>"Back to your set"</button>
      } else {
        <button class="primary grand" on.click={game.start()}>
          if game.is_friends_set { "Tune your own" } else { "Tune a new set" }
        </button>
      }
      <ShareButton/>
      <PitchSwitch hint="Puts La at 440 Hz in your next set."/>
    </div>
  </section>
}

// The player may be coming back to this same screen, where a friend's tune mustn't play on.
fn go_back() {
  recital.stop()
  Window.scroll("html", 0, 0)
  game.back_to_own_set(keeping.kept_place)
}

view Best() {
  if best.score > game.shown_set.score() {
    <small class="best">"Your best is {best.score}."</small>
  } else if game.shown_set.score() > 0 {
    <small class="best">"That's your best yet."</small>
  }
}

view Programme() {
  <div class="programme">
    <p role="status">
      match recital.playing {
        some(:this_set) => "These are the very pitches that were poured."
        some(:perfect_set) => "For comparison, this is another set, in perfect tune."
        none => "Touch a glass to play it, or use the keys 1 to 8."
      }
    </p>
    <div class="buttons">
      <div class="segmented" role="group" aria-label="Tune">
        for tune in Tune.all {
          <button aria-pressed={tune == recital.tune} on.click={recital.choose(tune)}>
            {tune.title}
          </button>
        }
      </div>
      <PlayButton players={:this_set} label="Play this set"/>
      <PlayButton players={:perfect_set} label="Play a perfect set"/>
    </div>
  </div>
}

view PlayButton(players: Players, label: Str) {
  live is_playing = recital.playing == players

  <button class="play" on.click={if @is_playing { recital.stop() } else { recital.play(players) }}>
    <Icon name={if @is_playing { icons.square } else { icons.play }}/>
    if @is_playing { "Stop" } else { {label} }
  </button>
}
