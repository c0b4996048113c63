// Paints one frame of the main canvas, from back to front.
import browser
import ../knob { Knob }
import ../rules/light { Piece }
import ../scene { Motion, Scene }
import ../sprite { Sprite }
import ../vector { Vector }
import ./color { color_of }
import ./easel { Easel }
import ./hoop { paint_hoop }
import ./markers { paint_ghost, paint_knob, paint_markers, teal }
import ./pebble { Pebble, paint_backlight }
import ./sunlight { paint_glow, paint_motes, paint_thrown_light }
import ./drawing { Pen, apart, fill, stroke, trace_outline }

pub fn paint_frame(easel: Easel, scene: Scene, motion: Motion) {
  pen = easel.begin_frame()
  pieces = scene.game.pieces
  faded(pen, motion.sunshine, () => paint_glow(pen))
  faded(
    pen,
    motion.sunshine,
    () => paint_thrown_light(pen, easel.pool, pieces, easel.stage(), motion.sway()),
  )
  faded(pen, motion.breeze(), () => paint_motes(pen, motion.sunny_seconds))
  apart(pen, () => {
    pen.translate(motion.sway(), 0)
    paint_hoop(pen)
  })

  sprites = motion.swayed_sprites()
  paint_pieces(pen, pieces, sprites, easel.pebbles)
  if scene.ghost is some(piece) { paint_ghost(pen, piece) }
  paint_halos(pen, scene, sprites)
  faded(pen, 1.0 - motion.sunshine, () => paint_markers(pen, scene.game))
  if scene.chosen is some(i) and Knob.of(pieces[i], easel.stage()) is some(knob) {
    apart(pen, () => paint_knob(pen, knob))
  }
}

fn faded(pen: Pen, opacity: F64, paint: fn()) {
  if opacity <= 0.0 { return }
  apart(pen, () => {
    pen.global_alpha = opacity
    paint()
  })
}

fn paint_pieces(pen: Pen, pieces: [Piece], sprites: [Sprite], pebbles: [Pebble]) {
  for i, sprite in sprites {
    if not pieces[i].is_hung() { paint_underside(pen, pieces[i], sprite) }
    at_sprite(pen, sprite, () => paint_backlight(pen, pieces[i].glass))
  }

  for i, sprite in sprites { at_sprite(pen, sprite, () => pebbles[i].stamp(pen)) }
}

fn paint_halos(pen: Pen, scene: Scene, sprites: [Sprite]) {
  pieces = scene.game.pieces
  if scene.hovered is some(i) { paint_halo(pen, pieces[i], sprites[i], "#9cc5c9") }
  if scene.chosen is some(i) { paint_halo(pen, pieces[i], sprites[i], teal) }
  if scene.offer is some(offer) {
    for i, is_offered in offer.is_offered {
      if is_offered and scene.advised != i { paint_red_ring(pen, pieces[i], sprites[i], 2.5) }
    }
  }

  // Among other rings, the named piece's is the boldest, and lies on top.
  if scene.advised is some(i) {
    paint_red_ring(pen, pieces[i], sprites[i], if scene.offer is none { 2.5 } else { 6.0 })
  }
}

fn paint_red_ring(pen: Pen, piece: Piece, sprite: Sprite, width: F64) {
  paint_halo(pen, piece, sprite, "#d8432a", dashes: [7.0, 5.5 + width], width: width)
}

fn paint_halo(
  pen: Pen,
  piece: Piece,
  sprite: Sprite,
  color: Str,
  dashes: [F64] = [],
  width: F64 = 2.5,
) {
  at_sprite(pen, sprite, () => trace_outline(pen, piece.glass.outline))
  apart(pen, () => {
    stroke(pen, "rgb(255 255 255 / 0.85)", width + 2.5)
    pen.set_line_dash(dashes)
    stroke(pen, color, width)
  })
}

fn at_sprite(pen: Pen, sprite: Sprite, paint: fn()) {
  apart(pen, () => {
    pen.translate(sprite.at.x, sprite.at.y)
    pen.scale(sprite.scale, sprite.height_scale())
    pen.rotate(sprite.angle)
    paint()
  })
}

// A loose piece has a shadow, and an edge that shows how thick it is.
fn paint_underside(pen: Pen, piece: Piece, sprite: Sprite) {
  edge = 4.0 * F64(piece.glass.thickness.depth)
  side = color_of(piece.glass.absorbs(), strength: 1.5)
  for (drop, color) in [
    (edge + 9.0, "rgb(0 0 0 / 0.12)"),
    (edge + 4.0, "rgb(0 0 0 / 0.25)"),
    (edge, side[..]),
    (edge / 2.0, side[..]),
  ] {
    lowered = Sprite { ..sprite, at: sprite.at + Vector { y: drop } }
    at_sprite(pen, lowered, () => trace_outline(pen, piece.glass.outline))
    fill(pen, color)
  }
}
