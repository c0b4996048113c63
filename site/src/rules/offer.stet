// Finds the pieces that would be better taken down together.
import ./geometry { Point }
import ./glass { Shade }
import ./light {
  Piece, Pose, Spot, blue_over, green_over, is_over, off_by, red_over, shade_at, total_off,
}

part proofs/offer

// `is_offered` has an entry for each piece. Taking down those that it marks would leave this
// mismatch.
pub data Offer { is_offered: List<Bool>, mismatch_after: Int }

pub fn Offer.count(self) -> Int { @is_offered.count(it => it) }

// The same pieces, with the marked ones back on the table at the turns that they had.
pub spec fn cleared(pieces: [Piece], is_down: [Bool]) -> [Piece] {
  claim result.size == pieces.size
  claim every i, piece in pieces {
    result[i] == if is_down.get(i) == true { on_table(piece) } else { piece }
  }

  range_list(0, pieces.size)
    .map(i => if is_down.get(i) == true { on_table(pieces[i]) } else { pieces[i] })
}

pub spec fn on_table(piece: Piece) -> Piece {
  Piece { glass: piece.glass, pose: Pose { turn: piece.pose.turn } }
}

pub spec fn off_without(pieces: [Piece], is_down: [Bool], spots: [Spot]) -> Int {
  total_off(cleared(pieces, is_down), spots)
}

pub spec fn only(index: Int, size: Int) -> [Bool] { range_list(0, size).map(i => i == index) }

spec fn well_placed_count(is_down: [Bool], is_misplaced: [Bool]) -> Int {
  range_list(0, is_down.size).count(i => is_down[i] and is_misplaced.get(i) != true)
}

// One choice beats another by leaving a lower mismatch, then by sparing more of the glass that's in
// its place, and then by taking fewer pieces.
spec fn beats(
  one: [Bool],
  other: [Bool],
  pieces: [Piece],
  spots: [Spot],
  is_misplaced: [Bool],
) -> Bool {
  gain = off_without(pieces, other, spots) - off_without(pieces, one, spots)
  spared = well_placed_count(other, is_misplaced) - well_placed_count(one, is_misplaced)
  gain > 0
    or (gain == 0 and (spared > 0 or (spared == 0 and one.count(it => it) < other.count(it => it))))
}

pub fn all_taken_down(pieces: [Piece], is_down: [Bool]) -> List<Piece> {
  require is_down.size == pieces.size
  claim result == cleared(pieces, is_down)

  var rest: List<Piece> = pieces
  for index in 0..pieces.size {
    if is_down[index] { rest[index].pose.place = none }
  }

  rest
}

// The best pieces to take down along with the named one. Returns none if no others would help.
pub fn best_offer(pieces: [Piece], spots: [Spot], named: Int, is_misplaced: [Bool]) -> Offer? {
  require 0 <= named < pieces.size and is_misplaced.size == pieces.size
  spec alone = only(named, pieces.size)

  // It's for two pieces or more, with the named one among them, and its figure is true.
  claim if result is some(offer) {
    offer.is_offered.size == pieces.size
      and offer.is_offered[named]
      and offer.count() >= 2
      and offer.mismatch_after == off_without(pieces, offer.is_offered, spots)
      and offer.mismatch_after < off_without(pieces, alone, spots)
  }

  // No other choice with the named piece beats it, or beats that piece alone if there's no offer.
  claim every other: List<Bool> {
    if other.size == pieces.size and other[named] {
      not beats(
        other,
        if result is some(offer) { offer.is_offered[..] } else { alone },
        pieces,
        spots,
        is_misplaced,
      )
    }
  }

  // Nobody loses a piece that does no harm. Each of the others would help if it alone were taken
  // down, and the mismatch would be higher if it alone were left up.
  claim if result is some(offer) {
    every index in 0..pieces.size {
      if offer.is_offered[index] and index != named {
        off_without(pieces, only(index, pieces.size), spots) < total_off(pieces, spots)
          and off_without(pieces, offer.is_offered.with_item_at(index, false), spots)
            > offer.mismatch_after
      }
    }
  }

  layers = pieces.map(piece => spots.map(spot => piece.absorbs_at(spot.at)))
  is_offered = List.filled_by(pieces.size, index => index == named)
  shades = spots.map(spot => shade_at(pieces, spot.at))
  darkest = without_layer(shades, layers[named])
  first = Offer { is_offered, mismatch_after: mismatch_of(darkest, spots) }
  search = Search { pieces, spots, layers, is_misplaced }
  proof start_of_search(search, named, shades, darkest)
  best = search.best_from(0, first, darkest, spots.map(_ => Shade {}))
  proof every_piece_is_needed(search, named, best.is_offered)
  proof one_or_several(search, named, best.is_offered)
  if best.count() >= 2 { best } else { none }
}

// `layers` has what each piece absorbs at each spot, so that no outline is tested again and again.
type Search { pieces: [Piece], spots: [Spot], layers: [List<Shade>], is_misplaced: [Bool] }
  claim @layers.size == @pieces.size and @is_misplaced.size == @pieces.size
  claim every i, layer in @layers { is_layer_of(layer, @pieces[i], @spots) }

// The best offer that adds to `so_far` only pieces from `index` on. The spots' shades are `darkest`
// if it adds none of those, and `palest` if it adds them all.
//
// The paler the spots are, the less it helps to take a piece down. So a piece that doesn't help at
// the darkest never will, and one that helps at the palest always will. Only the rest are tried
// both ways, which keeps this quick enough for every step of a drag.
fn Search.best_from(self, index: Int, so_far: Offer, darkest: [Shade], palest: [Shade]) -> Offer {
  proved require 0 <= index <= @pieces.size and is_true_offer(self, so_far)
  proved require are_left_by(self, so_far.is_offered, darkest)
  proved require are_left_by(self, with_all_from(so_far.is_offered, index), palest)
  claim is_true_offer(self, result)
    and is_best_from(self, index, so_far.is_offered, result.is_offered)

  if index == @pieces.size { return copy so_far }
  if so_far.is_offered[index] { return @best_from(index + 1, so_far, darkest, palest) }

  without_it = without_layer(darkest, @layers[index])
  with_it = with_layer(palest, @layers[index])
  mismatch_after = mismatch_of(without_it, @spots)
  proof shades_after_next_piece(
    self, index, so_far.is_offered, darkest, palest, without_it, with_it,
  )
  if mismatch_after >= so_far.mismatch_after {
    left_up = @best_from(index + 1, so_far, darkest, with_it)
    proof never_helps(self, index, so_far.is_offered, left_up.is_offered)
    return left_up
  }

  var is_offered = copy so_far.is_offered
  is_offered[index] = true
  taken = @best_from(index + 1, Offer { is_offered, mismatch_after }, without_it, palest)
  if mismatch_of(palest, @spots) < mismatch_of(with_it, @spots) {
    proof always_helps(self, index, so_far.is_offered, taken.is_offered)
    return taken
  }

  left_up = @best_from(index + 1, so_far, darkest, with_it)
  proof better_of_both(self, index, so_far.is_offered, taken.is_offered, left_up.is_offered)
  if @rank(taken) < @rank(left_up) { taken } else { left_up }
}

// A tie spares the glass that's in its place, and then takes fewer pieces.
fn Search.rank(self, offer: Offer) -> (Int, Int, Int) {
  claim result.0 == offer.mismatch_after and result.2 == offer.is_offered.count(it => it)
  claim result.1 == well_placed_count(offer.is_offered, @is_misplaced)

  var well_placed = 0
  for index, is_offered in offer.is_offered {
    if is_offered and not @is_misplaced[index] { well_placed += 1 }
  }

  (offer.mismatch_after, well_placed, offer.count())
}

fn with_layer(shades: [Shade], layer: [Shade]) -> List<Shade> {
  List.filled_by(shades.size, i => shades[i].plus(layer[i]))
}

fn without_layer(shades: [Shade], layer: [Shade]) -> List<Shade> {
  List.filled_by(shades.size, i => shades[i].minus(layer[i]))
}

fn mismatch_of(shades: [Shade], spots: [Spot]) -> Int {
  claim result == off_of(shades, spots)

  var total = 0
  for i, spot in spots { total += shades[i].distance(spot.wanted) }
  total
}
