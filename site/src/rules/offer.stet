// Finds the pieces that would be better taken down together.
import ./glass { Shade }
import ./light { Piece, Spot, shade_at }

// `is_offered` has an entry for each piece. Taking down those that it marks would leave this
// mismatch.
pub data Offer { is_offered: List<Bool>, mismatch_after: Int }

pub fn Offer.count(self) -> Int { @is_offered.count(it => it) }

// The same pieces, with the marked ones back on the table.
pub fn all_taken_down(pieces: [Piece], is_down: [Bool]) -> List<Piece> {
  require is_down.size == pieces.size

  var rest: List<Piece> = pieces
  for index in 0..pieces.size {
    if is_down[index] { rest[index].pose.place = none }
  }

  rest
}

// The best pieces to take down along with the named one. Returns none if no others would help.
pub fn best_offer(pieces: [Piece], spots: [Spot], named: Int, is_misplaced: [Bool]) -> Offer? {
  require 0 <= named < pieces.size and is_misplaced.size == pieces.size

  layers = pieces.map(piece => spots.map(spot => piece.absorbs_at(spot.at)))
  is_offered = List.filled_by(pieces.size, index => index == named)
  shades = paler(spots.map(spot => shade_at(pieces, spot.at)), layers[named])
  search = Search { spots, layers, is_misplaced }
  best =
    search.best_from(0, Offer { is_offered, mismatch_after: mismatch_of(shades, spots) }, shades)
  if best.count() >= 2 { best } else { none }
}

// `layers` has what each piece absorbs at each spot, so that no outline is tested again and again.
type Search { spots: [Spot], layers: [List<Shade>], is_misplaced: [Bool] }

// The best offer that adds to `so_far` only pieces from `index` on. `shades` are what `so_far`
// leaves at the spots.
fn Search.best_from(self, index: Int, so_far: Offer, shades: [Shade]) -> Offer {
  if index == @layers.size { return copy so_far }
  left_up = @best_from(index + 1, so_far, shades)
  if so_far.is_offered[index] { return left_up }

  // Taking down other glass only makes the spots paler, so if this doesn't help now, it never will.
  lighter = paler(shades, @layers[index])
  mismatch_after = mismatch_of(lighter, @spots)
  if mismatch_after >= so_far.mismatch_after { return left_up }

  var is_offered = copy so_far.is_offered
  is_offered[index] = true
  taken = @best_from(index + 1, Offer { is_offered, mismatch_after }, lighter)
  if @rank(taken) < @rank(left_up) { taken } else { left_up }
}

// A tie spares the glass that's in its place, and then takes fewer pieces.
fn Search.rank(self, offer: Offer) -> (Int, Int, Int) {
  var well_placed = 0
  for index, is_offered in offer.is_offered {
    if is_offered and not @is_misplaced[index] { well_placed += 1 }
  }

  (offer.mismatch_after, well_placed, offer.count())
}

fn paler(shades: [Shade], layer: [Shade]) -> List<Shade> {
  List.filled_by(shades.size, i => Shade {
    red: shades[i].red - layer[i].red,
    green: shades[i].green - layer[i].green,
    blue: shades[i].blue - layer[i].blue,
  })
}

fn mismatch_of(shades: [Shade], spots: [Spot]) -> Int {
  var total = 0
  for i, spot in spots { total += shades[i].distance(spot.wanted) }
  total
}
