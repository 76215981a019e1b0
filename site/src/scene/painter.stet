// Puts the picture together for any instant of a round.
import browser
import ../rules/clock { is_lit }
import ../rules/night { Round }
import ../rules/puddle { Puddle, pool_height, pool_width }
import ../rules/sign { Sign }
import ../water/mirror { Mirror }
import ../water/ripples { Water }
import ./frame { Pen, frame_height, frame_width, new_layer, pool_left, pool_top }
import ./rain { draw_rain }
import ./taxi { draw_taxi }
import ./street { draw_spill, draw_street }

pub data Scene { sign: Sign, puddle: Puddle, water: Water }

pub fn Scene.of(round: Round) -> Scene {
  Scene { sign: round.puzzle.hanging(), puddle: round.puzzle.lineup.puddle, water: round.water }
}

pub type Painter {
  water: Water,
  mirror: Mirror,
  pool: Pen,
  bloom: Pen,
  dark_street: Pen,
  lit_street: Pen,
}

// A tiny copy of the pool, which is stretched back over it as a cheap blur.
const bloom_width = 96.0
const bloom_height = 40.0

pub fn Painter.new(scene: Scene) -> Painter {
  dark_street = new_layer(frame_width, frame_height)
  draw_street(dark_street, scene.puddle)
  lit_street = new_layer(frame_width, frame_height)
  lit_street.draw_image(dark_street.canvas, 0, 0)

  // The first tube belongs to the lettering, which every choice shares, so the spill tells nothing.
  draw_spill(lit_street, scene.sign.tubes[0].color)
  Painter {
    water: scene.water,
    mirror: mirror.prepare(scene.sign, scene.puddle, scene.water),
    pool: new_layer(F64(pool_width), F64(pool_height)),
    bloom: new_layer(bloom_width, bloom_height),
    dark_street,
    lit_street,
  }
}

pub fn Painter.draw(self, pen: Pen, seconds: F64) {
  pen.draw_image(if is_lit(seconds) { @lit_street.canvas } else { @dark_street.canvas }, 0, 0)
  @draw_pool(pen, seconds)
  for taxi in @water.taxis { draw_taxi(pen, taxi, seconds) }
  draw_rain(pen, seconds)
}

fn Painter.draw_pool(self, pen: Pen, seconds: F64) {
  put_pool(@pool, @mirror, seconds)
  pen.draw_image(@pool.canvas, pool_left, pool_top)

  @bloom.clear_rect(0, 0, bloom_width, bloom_height)
  @bloom.image_smoothing_quality = :medium
  @bloom.draw_image(@pool.canvas, 0, 0, bloom_width, bloom_height)
  pen.save()
  pen.global_composite_operation = :lighter
  pen.global_alpha = 0.45
  pen.draw_image(@bloom.canvas, pool_left, pool_top, pool_width, pool_height)
  pen.restore()
}

pub fn put_pool(pool: Pen, source: Mirror, seconds: F64) {
  pixels = Uint8ClampedArray(mirror.paint(source, seconds, is_lit(seconds)))
  pool.put_image_data(ImageData(pixels, pool_width, pool_height), 0, 0)
}
