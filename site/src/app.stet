// A game of tuning wineglasses by ear.
import site
import ./glassware
import ./welcome { Welcome }

const config = site.Config { base: "./" }

view Page() {
  <main class="dark">
    <glassware.Gradients/>
    <Welcome/>
  </main>
}
