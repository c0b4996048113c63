// How each spot is doing, in figures and in words.
import fields
import ./game { Game }
import ./glass { Shade }
import ./light { shade_at }

pub table Verdict | words: Str {
  matched         | "Matched"
  too_pale        | "Too pale"
  too_dark        | "Too dark"
  wrong_hue       | "Wrong hue"
}

pub fn verdict(wanted: Shade, actual: Shade) -> Verdict {
  claim (result == :matched) == (wanted == actual)
  claim (result is :matched | :too_pale)
    == (actual.red <= wanted.red and actual.green <= wanted.green and actual.blue <= wanted.blue)
  claim (result is :matched | :too_dark)
    == (actual.red >= wanted.red and actual.green >= wanted.green and actual.blue >= wanted.blue)

  match (exceeds(wanted, actual), exceeds(actual, wanted)) {
    (false, false) => :matched
    (true, false) => :too_pale
    (false, true) => :too_dark
    (true, true) => :wrong_hue
  }
}

// Whether a shade absorbs more of any color than the other does.
fn exceeds(shade: Shade, other: Shade) -> Bool {
  shade.red > other.red or shade.green > other.green or shade.blue > other.blue
}

pub data Reading { number: Int, name: Text, wanted: Shade, actual: Shade, off_by: Int }
pub Reading is fields.Fields

pub fn readings(game: Game) -> List<Reading> {
  // Each spot has one row, with its own figures.
  claim result.size == game.sketch.spots.size
  claim every i, spot in game.sketch.spots {
    result[i].number == i + 1
      and result[i].name == spot.name
      and result[i].wanted == spot.wanted
      and result[i].actual == shade_at(game.pieces, spot.at)
      and result[i].off_by == light.off_by(spot, game.pieces)
  }

  // The rows add up to the total that's shown above them.
  claim result.sum(row => row.off_by) == game.mismatch()

  var rows = List<Reading>()
  for i, spot in game.sketch.spots {
    (actual, off_by) = (shade_at(game.pieces, spot.at), spot.mismatch(game.pieces))
    rows.push(Reading { number: i + 1, name: spot.name, wanted: spot.wanted, actual, off_by })
  }

  rows
}
