import browser
import site
import ./scene/frame { pen_of }
import ./scene/painter { Painter }
import ./scene/title { title_scene }

const config = site.Config { base: "./", wasm: ["site/src/water/mirror"] }

fn animate(canvas: HTMLCanvasElement) {
  pen = pen_of(canvas)
  painter = Painter(title_scene())
  start = await Window.next_frame()
  loop {
    now = await Window.next_frame()
    painter.draw(pen, (now - start) / 1000.0)
  }
}

view Page() {
  <main>
    <canvas
      width="1440"
      height="560"
      role="img"
      aria-label="A puddle"
      on.mount={await animate(element)}
    ></canvas>
  </main>
}
