part of offer

// What the search's lists of shades stand for.

spec fn is_layer_of(layer: [Shade], piece: Piece, spots: [Spot]) -> Bool {
  layer.size == spots.size and every i, spot in spots {
    layer[i] == if is_over(piece, spot.at) { piece.glass.absorbs() } else { Shade {} }
  }
}

spec fn are_shades_of(shades: [Shade], pieces: [Piece], spots: [Spot]) -> Bool {
  shades.size == spots.size and every i, spot in spots {
    shades[i].red == red_over(pieces, spot.at)
      and shades[i].green == green_over(pieces, spot.at)
      and shades[i].blue == blue_over(pieces, spot.at)
  }
}

spec fn are_left_by(search: Search, is_down: [Bool], shades: [Shade]) -> Bool {
  are_shades_of(shades, cleared(search.pieces, is_down), search.spots)
}

spec fn differ_by(darker: [Shade], paler: [Shade], layer: [Shade]) -> Bool {
  darker.size == layer.size and paler.size == layer.size and every i in 0..layer.size {
    darker[i].red == paler[i].red + layer[i].red
      and darker[i].green == paler[i].green + layer[i].green
      and darker[i].blue == paler[i].blue + layer[i].blue
  }
}

spec fn off_of(shades: [Shade], spots: [Spot]) -> Int {
  range_list(0, spots.size).sum(i => {
    shade = shades.get(i) else Shade {}
    (shade.red - spots[i].wanted.red).abs()
      + (shade.green - spots[i].wanted.green).abs()
      + (shade.blue - spots[i].wanted.blue).abs()
  })
}

proof fn shades_give_the_mismatch(shades: [Shade], pieces: [Piece], spots: [Spot]) {
  require are_shades_of(shades, pieces, spots)
  claim off_of(shades, spots) == total_off(pieces, spots)
}

// Choices of pieces, and which of them is best.

spec fn cost(search: Search, is_down: [Bool]) -> Int {
  off_without(search.pieces, is_down, search.spots)
}

spec fn is_better(search: Search, one: [Bool], other: [Bool]) -> Bool {
  beats(one, other, search.pieces, search.spots, search.is_misplaced)
}

spec fn is_true_offer(search: Search, offer: Offer) -> Bool {
  offer.is_offered.size == search.pieces.size
    and offer.mismatch_after == cost(search, offer.is_offered)
}

spec fn with_all_from(is_down: [Bool], index: Int) -> [Bool] {
  claim result.size == is_down.size
  claim every i in 0..is_down.size { result[i] == (is_down[i] or i >= index) }

  range_list(0, is_down.size).map(i => is_down[i] or i >= index)
}

// `choice` has all that `so_far` has, and any others are from `index` on.
spec fn adds_from(index: Int, so_far: [Bool], choice: [Bool]) -> Bool {
  choice.size == so_far.size
    and every i in 0..so_far.size { choice[i] == so_far[i] or (choice[i] and i >= index) }
}

spec fn is_best_from(search: Search, index: Int, so_far: [Bool], best: [Bool]) -> Bool {
  adds_from(index, so_far, best) and every other: List<Bool> {
    if adds_from(index, so_far, other) { not is_better(search, other, best) }
  }
}

// Taking down one more piece takes just its own share from a point's shade.
proof fn one_more_down(pieces: [Piece], is_down: [Bool], index: Int, point: Point) {
  require is_down.size == pieces.size and 0 <= index < pieces.size and not is_down[index]

  spec before = cleared(pieces, is_down)
  spec after = cleared(pieces, is_down.with_item_at(index, true))
  spec share = if is_over(pieces[index], point) { pieces[index].glass.absorbs() } else { Shade {} }
  claim red_over(before, point) == red_over(after, point) + share.red
  claim green_over(before, point) == green_over(after, point) + share.green
  claim blue_over(before, point) == blue_over(after, point) + share.blue

  prove after == before.with_item_at(index, on_table(pieces[index]))
}

// The more that's down already, the less it helps to take down another piece.
proof fn helps_less_later(search: Search, few: [Bool], many: [Bool], index: Int) {
  require few.size == search.pieces.size and adds_from(0, few, many)
  require 0 <= index < few.size and not many[index]
  claim cost(search, many) - cost(search, many.with_item_at(index, true))
    <= cost(search, few) - cost(search, few.with_item_at(index, true))

  pieces = search.pieces
  prove every spot in search.spots {
    off_by(spot, cleared(pieces, many))
        - off_by(spot, cleared(pieces, many.with_item_at(index, true)))
      <= off_by(spot, cleared(pieces, few))
        - off_by(spot, cleared(pieces, few.with_item_at(index, true)))
  } by {
    one_more_down(pieces, few, index, spot.at)
    one_more_down(pieces, many, index, spot.at)
    light.less_glass_is_paler(cleared(pieces, many), cleared(pieces, few), spot.at)
  }
}

// A piece that doesn't lower the mismatch is better left up.
proof fn needless_piece_loses(search: Search, choice: [Bool], index: Int) {
  require choice.size == search.pieces.size and 0 <= index < choice.size and choice[index]
  require cost(search, choice.with_item_at(index, false)) <= cost(search, choice)
  claim is_better(search, choice.with_item_at(index, false), choice)
}

// The steps of the search.

proof fn start_of_search(search: Search, named: Int, shades: [Shade], darkest: [Shade]) {
  spec alone = only(named, search.pieces.size)

  require 0 <= named < search.pieces.size and are_shades_of(shades, search.pieces, search.spots)
  require differ_by(shades, darkest, search.layers[named])

  claim are_left_by(search, alone, darkest) and off_of(darkest, search.spots) == cost(search, alone)

  nothing = only(-1, search.pieces.size)
  prove cleared(search.pieces, nothing) == search.pieces
  layer_comes_off(search, nothing, named, shades, darkest)
  shades_give_the_mismatch(darkest, cleared(search.pieces, alone), search.spots)
}

proof fn next_piece(search: Search, index: Int, so_far: [Bool]) {
  require so_far.size == search.pieces.size and 0 <= index < so_far.size
  claim with_all_from(so_far.with_item_at(index, true), index + 1) == with_all_from(so_far, index)
  claim if so_far[index] {
    with_all_from(so_far, index + 1) == with_all_from(so_far, index)
  }

  claim with_all_from(so_far, index + 1).with_item_at(index, true) == with_all_from(so_far, index)
}

proof fn shades_after_next_piece(
  search: Search,
  index: Int,
  so_far: [Bool],
  darkest: [Shade],
  palest: [Shade],
  without_it: [Shade],
  with_it: [Shade],
) {
  require so_far.size == search.pieces.size and 0 <= index < so_far.size and not so_far[index]
  require are_left_by(search, so_far, darkest)
    and are_left_by(search, with_all_from(so_far, index), palest)
  require differ_by(darkest, without_it, search.layers[index])
  require differ_by(with_it, palest, search.layers[index])
  claim are_left_by(search, so_far.with_item_at(index, true), without_it)
  claim are_left_by(search, with_all_from(so_far, index + 1), with_it)
  claim off_of(without_it, search.spots) == cost(search, so_far.with_item_at(index, true))
  claim off_of(with_it, search.spots) == cost(search, with_all_from(so_far, index + 1))
  claim off_of(palest, search.spots) == cost(search, with_all_from(so_far, index))

  (pieces, spots) = (search.pieces, search.spots)
  next_piece(search, index, so_far)
  layer_comes_off(search, so_far, index, darkest, without_it)
  shades_give_the_mismatch(without_it, cleared(pieces, so_far.with_item_at(index, true)), spots)

  // The palest shades gain the same layer that the darkest lose.
  layer_comes_off(search, with_all_from(so_far, index + 1), index, with_it, palest)
}

proof fn layer_comes_off(
  search: Search,
  is_down: [Bool],
  index: Int,
  darker: [Shade],
  paler: [Shade],
) {
  require is_down.size == search.pieces.size and 0 <= index < is_down.size and not is_down[index]
  require differ_by(darker, paler, search.layers[index])
  claim are_left_by(search, is_down, darker)
    == are_left_by(search, is_down.with_item_at(index, true), paler)

  (before, after) =
    (cleared(search.pieces, is_down), cleared(search.pieces, is_down.with_item_at(index, true)))
  prove every i, spot in search.spots {
    red_over(before, spot.at) == red_over(after, spot.at) + search.layers[index][i].red
      and green_over(before, spot.at) == green_over(after, spot.at) + search.layers[index][i].green
      and blue_over(before, spot.at) == blue_over(after, spot.at) + search.layers[index][i].blue
  } by {
    one_more_down(search.pieces, is_down, index, spot.at)
  }
}

proof fn never_helps(search: Search, index: Int, so_far: [Bool], best: [Bool]) {
  require so_far.size == search.pieces.size and 0 <= index < so_far.size and not so_far[index]
  require cost(search, so_far.with_item_at(index, true)) >= cost(search, so_far)
  require is_best_from(search, index + 1, so_far, best)
  claim is_best_from(search, index, so_far, best)

  prove every other: List<Bool> {
    if adds_from(index, so_far, other) and other[index] { not is_better(search, other, best) }
  } by {
    left_up = other.with_item_at(index, false)
    prove left_up.with_item_at(index, true) == other
    helps_less_later(search, so_far, left_up, index)
    needless_piece_loses(search, other, index)
  }
}

proof fn always_helps(search: Search, index: Int, so_far: [Bool], best: [Bool]) {
  require so_far.size == search.pieces.size and 0 <= index < so_far.size and not so_far[index]
  require cost(search, with_all_from(so_far, index))
    < cost(search, with_all_from(so_far, index + 1))
  require is_best_from(search, index + 1, so_far.with_item_at(index, true), best)
  claim is_best_from(search, index, so_far, best)

  prove every other: List<Bool> {
    if adds_from(index, so_far, other) and not other[index] { not is_better(search, other, best) }
  } by {
    helps_less_later(search, other, with_all_from(so_far, index + 1), index)
  }
}

proof fn better_of_both(
  search: Search,
  index: Int,
  so_far: [Bool],
  taken: [Bool],
  left_up: [Bool],
) {
  require so_far.size == search.pieces.size and 0 <= index < so_far.size
  require is_best_from(search, index + 1, so_far.with_item_at(index, true), taken)
  require is_best_from(search, index + 1, so_far, left_up)
  claim is_best_from(
    search,
    index,
    so_far,
    if is_better(search, taken, left_up) { taken } else { left_up },
  )
}

// What follows from being the best.

proof fn every_piece_is_needed(search: Search, named: Int, best: [Bool]) {
  spec size = search.pieces.size

  require 0 <= named < size and is_best_from(search, 0, only(named, size), best)

  claim every index in 0..size {
    if best[index] and index != named {
      cost(search, best.with_item_at(index, false)) > cost(search, best)
        and cost(search, only(index, size)) < total_off(search.pieces, search.spots)
    }
  } by {
    (nothing, left_up) = (only(-1, size), best.with_item_at(index, false))
    prove adds_from(0, only(named, size), left_up) and left_up.with_item_at(index, true) == best
    if cost(search, left_up) <= cost(search, best) { needless_piece_loses(search, best, index) }
    prove cleared(search.pieces, nothing) == search.pieces
    prove nothing.with_item_at(index, true) == only(index, size)
    helps_less_later(search, nothing, left_up, index)
  }
}

proof fn one_or_several(search: Search, named: Int, best: [Bool]) {
  spec alone = only(named, search.pieces.size)

  require 0 <= named < search.pieces.size and is_best_from(search, 0, alone, best)

  claim if best.count(it => it) >= 2 {
    cost(search, best) < cost(search, alone)
  } else {
    best == alone
  }

  prove adds_from(0, alone, alone)
  prove alone.count(it => it) == 1
  prove well_placed_count(alone, search.is_misplaced)
    <= well_placed_count(best, search.is_misplaced)
}
