import browser
import router
import site
import ./architect
import ./atlas
import ./camera { Camera, Lens }
import ./geometry { vector }

const config = site.Config { wasm: ["site/src/architect", "site/src/tile"] }

fn animate(canvas: HTMLCanvasElement) {
  pen = canvas.get_context("2d") else return
  laid = architect.lay_out(1) else return
  zoom = (router.query("zoom")?.to_float() else 0.0).clamp(0.0, 8.0)
  lens = Lens { camera: Camera { center: laid.flag().vector(), zoom }, size: vector(1280.0, 800.0) }
  loop {
    _ = await Window.next_frame()
    atlas.draw(pen, lens, lens, 1.0)
  }
}

view Page() {
  <canvas
    width="1280"
    height="800"
    role="img"
    aria-label="The coast"
    on.mount={await animate(element)}
  ></canvas>
}
