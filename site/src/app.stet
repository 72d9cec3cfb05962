import site
import ./panels { Dock, Readout }
import ./scene { Scene }

const config = site.Config {
  base: "./",
  wasm: ["site/src/architect", "site/src/fairway", "site/src/tile"],
}

view Page() {
  <main class="dark">
    <Scene/>
    <Readout/>
    <Dock/>
  </main>
}
