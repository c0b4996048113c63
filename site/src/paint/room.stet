// Everything that never moves: the wall, the window, its curtains and the table.
import browser
import random { Rng }
import ../stage { bottom, sill_top, table_top }
import ../vector { Vector }
import ./drawing { Pen, apart, far, fill_band, fill_blend, stroke }
import ./seascape { paint_seascape }

const window_edge = 420.0

pub fn paint_room(pen: Pen) {
  var rng = random.new(7)
  paint_seascape(pen, edit rng)
  for side in [-1.0, 1.0] {
    apart(pen, () => {
      pen.scale(side, 1.0)
      paint_wall(pen)
      paint_curtain(pen)
    })
  }

  paint_table(pen, edit rng)
  paint_sill(pen)
}

fn paint_wall(pen: Pen) {
  pen.begin_path()
  pen.rect(window_edge, -far, far, far + table_top)
  fill_blend(pen, Vector { x: window_edge }, Vector { x: 900.0 }, ["#47686c", "#2b4348"])
  pen.fill_style = "rgb(0 0 0 / 0.16)"
  for board in 1..40 {
    pen.fill_rect(window_edge + 74.0 * F64(board), -far, 2.5, far + table_top)
  }

  pen.fill_style = "#f4efe2"
  pen.fill_rect(window_edge, -far, 12.0, far + table_top)
  pen.fill_style = "#c9c6b8"
  pen.fill_rect(window_edge + 12.0, -far, 28.0, far + table_top)
}

// A muslin curtain is a fan of sheer folds, which a tie gathers at the side of the window.
fn paint_curtain(pen: Pen) {
  tie = Vector { x: window_edge + 34.0, y: 120.0 }
  for fold in 0..9 {
    inset = F64(fold) - 6.0
    (rail, waist, hem) = (tie.x + 24.0 * inset, tie.x + 4.0 * inset, tie.x + 11.0 * inset)
    pen.begin_path()
    pen.move_to(rail, -far)
    pen.line_to(rail, -420.0)
    pen.bezier_curve_to(rail, -120.0, waist - 10.0, 30.0, waist, tie.y)
    pen.quadratic_curve_to(hem, 190.0, hem, sill_top)
    stroke(pen, "rgb(255 251 240 / 0.36)", 32.0)
    stroke(pen, "rgb(140 130 112 / 0.14)", 3.0)
  }

  pen.begin_path()
  pen.move_to(tie.x - 41.0, tie.y)
  pen.quadratic_curve_to(tie.x - 8.0, tie.y + 8.0, tie.x + 24.0, tie.y - 8.0)
  stroke(pen, "#b39469", 6.0)
}

fn paint_sill(pen: Pen) {
  fill_band(pen, sill_top - 8.0, sill_top + 1.0, ["#d5d1c2", "#b9b6a8"])
  fill_band(pen, sill_top, sill_top + 21.0, ["#fffaee", "#efe7d5"])
  fill_band(pen, sill_top + 20.0, table_top, ["#bcb7a7", "#989486"])
  fill_band(pen, table_top, table_top + 30.0, ["rgb(0 0 0 / 0.45)", "rgb(0 0 0 / 0)"])
}

fn paint_table(pen: Pen, edit rng: Rng) {
  fill_band(pen, table_top - 1.0, bottom + 1.0, ["#5d5149", "#3a322e"])
  fill_band(pen, bottom, far, ["#3a322e", "#3a322e"])
  for _ in 0..900 {
    (x, y) = (2600.0 * (rng.float() - 0.55), table_top + 400.0 * rng.float())
    length = 80.0 + 300.0 * rng.float()
    pen.begin_path()
    pen.move_to(x, y)
    pen.quadratic_curve_to(x + length / 2.0, y + 2.5 * rng.normal(), x + length, y)
    stroke(pen, if rng.chance(0.5) { "rgb(255 235 210 / 0.04)" } else { "rgb(0 0 0 / 0.07)" }, 1.3)
  }

  // The planks look wider as they come nearer.
  for depth in [48.0, 112.0, 194.0, 296.0] {
    joint = table_top + depth
    fill_band(pen, joint, joint + 3.0, ["rgb(0 0 0 / 0.4)", "rgb(255 235 210 / 0.05)"])
  }
}
