import site
import ./keyboard
import ./panels { Dock, Readout }
import ./scene { Scene }
import ./toolbar { Toolbar }

const config = site.Config {
  base: "./",
  wasm: ["site/src/architect", "site/src/fairway", "site/src/tile"],
}

view Page() {
  <main class="dark" on.keydown={keyboard.press(event)}>
    <Scene/>
    <Readout/>
    <Toolbar/>
    <Dock/>
  </main>
}
