// Finds the pieces that would be better taken down together.
import ./glass { Shade }
import ./light { Piece, Spot, shade_at }

// `is_offered` has an entry for each piece. Taking down those that it marks would leave this
// mismatch.
pub data Offer { is_offered: List<Bool>, mismatch_after: Int }

pub fn Offer.count(self) -> Int { @is_offered.count(it => it) }

// The same pieces, with the marked ones back on the table.
pub fn all_taken_down(pieces: [Piece], is_down: [Bool]) -> List<Piece> {
  require is_down.size == pieces.size

  var rest: List<Piece> = pieces
  for index in 0..pieces.size {
    if is_down[index] { rest[index].pose.place = none }
  }

  rest
}

// The best pieces to take down along with the named one. Returns none if no others would help.
pub fn best_offer(pieces: [Piece], spots: [Spot], named: Int, is_misplaced: [Bool]) -> Offer? {
  require 0 <= named < pieces.size and is_misplaced.size == pieces.size

  layers = pieces.map(piece => spots.map(spot => piece.absorbs_at(spot.at)))
  is_offered = List.filled_by(pieces.size, index => index == named)
  darkest = with_layer(spots.map(spot => shade_at(pieces, spot.at)), layers[named], -1)
  first = Offer { is_offered, mismatch_after: mismatch_of(darkest, spots) }
  search = Search { spots, layers, is_misplaced }
  best = search.best_from(0, first, darkest, spots.map(_ => Shade {}))
  if best.count() >= 2 { best } else { none }
}

// `layers` has what each piece absorbs at each spot, so that no outline is tested again and again.
type Search { spots: [Spot], layers: [List<Shade>], is_misplaced: [Bool] }

// The best offer that adds to `so_far` only pieces from `index` on. The spots' shades are `darkest`
// if it adds none of those, and `palest` if it adds them all.
//
// The paler the spots are, the less it helps to take a piece down. So a piece that doesn't help at
// the darkest never will, and one that helps at the palest always will. Only the rest are tried
// both ways, which keeps this quick enough for every step of a drag.
fn Search.best_from(self, index: Int, so_far: Offer, darkest: [Shade], palest: [Shade]) -> Offer {
  if index == @layers.size { return copy so_far }
  if so_far.is_offered[index] { return @best_from(index + 1, so_far, darkest, palest) }

  without_it = with_layer(darkest, @layers[index], -1)
  with_it = with_layer(palest, @layers[index], 1)
  mismatch_after = mismatch_of(without_it, @spots)
  if mismatch_after >= so_far.mismatch_after {
    return @best_from(index + 1, so_far, darkest, with_it)
  }

  var is_offered = copy so_far.is_offered
  is_offered[index] = true
  taken = @best_from(index + 1, Offer { is_offered, mismatch_after }, without_it, palest)
  if mismatch_of(palest, @spots) < mismatch_of(with_it, @spots) { return taken }

  left_up = @best_from(index + 1, so_far, darkest, with_it)
  if @rank(taken) < @rank(left_up) { taken } else { left_up }
}

// A tie spares the glass that's in its place, and then takes fewer pieces.
fn Search.rank(self, offer: Offer) -> (Int, Int, Int) {
  var well_placed = 0
  for index, is_offered in offer.is_offered {
    if is_offered and not @is_misplaced[index] { well_placed += 1 }
  }

  (offer.mismatch_after, well_placed, offer.count())
}

// Adds a piece's layer to the spots' shades, or takes it away if `sign` is -1.
fn with_layer(shades: [Shade], layer: [Shade], sign: Int) -> List<Shade> {
  List.filled_by(shades.size, i => Shade {
    red: shades[i].red + sign * layer[i].red,
    green: shades[i].green + sign * layer[i].green,
    blue: shades[i].blue + sign * layer[i].blue,
  })
}

fn mismatch_of(shades: [Shade], spots: [Spot]) -> Int {
  var total = 0
  for i, spot in spots { total += shades[i].distance(spot.wanted) }
  total
}
