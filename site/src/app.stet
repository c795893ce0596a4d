// A game of tuning wineglasses by ear.
import site
import ./bench { Bench }
import ./cupboard { Cupboard, RandomCupboard }
import ./game
import ./glassware
import ./welcome { Welcome }

const config = site.Config { base: "./" }

with Cupboard = RandomCupboard {}

view Page() {
  <main class="dark" on.keydown={bench.key_down(event)} on.keyup={bench.key_up(event)}>
    <glassware.Gradients/>
    match game.screen {
      :welcome => <Welcome/>
      :bench => <Bench/>
    }
  </main>
}
