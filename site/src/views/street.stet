// The canvas, which shows the street at its clock's time.
import browser
import ../game
import ../playback
import ../scene/frame { frame_height, frame_width, pen_of }
import ../scene/painter { Painter, Scene }
import ../scene/spotlight { draw_spotlight }
import ../scene/title { title_scene }
import ../street_clock

pub view Street() {
  live is_title = game.phase == :title
  live subject = if @is_title { "title" } else { "{game.night.number}/{game.index}" }

  <canvas
    class="street"
    key="{@subject}/{frame.canvases_restored}"
    role="img"
    aria-label="A neon sign's upside-down reflection in a puddle"
    on.mount={await animate(element, if @is_title { title_scene() } else { Scene.of(game.round) })}
  ></canvas>
}

fn animate(canvas: HTMLCanvasElement, scene: Scene) {
  sharpness = window.device_pixel_ratio.clamp(1.0, 1.5)
  canvas.width = frame_width * sharpness
  canvas.height = frame_height * sharpness
  pen = pen_of(canvas)
  pen.scale(sharpness, sharpness)
  painter = Painter(scene)
  loop {
    (clock, phase, examined) = (street_clock.seconds, game.phase, playback.examined)
    painter.draw(pen, clock)
    if game.spotlit is some(ruling) { draw_spotlight(pen, ruling.clue.tube) }
    await until street_clock.seconds != clock
      or game.phase != phase
      or playback.examined != examined
  }
}
