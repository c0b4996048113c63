// One sketch, and where the player has put its glass.
import ./advice { Advice, best_removal, taken_down }
import ./geometry { Point, Turn }
import ./light { Piece, Pose, is_over, same_glass_gives_same_shade, shade_at }
import ./offer { Offer, all_taken_down, best_offer, cleared, off_without, only }
import ./sketch { Sketch, allowed }

// The glass arrives askew, but never so far that its shape is hard to recognize.
const first_turns: List<Turn> = [2, 21, 4, 22, 3, 19, 1, 20]

// A piece that's dragged or turned this close to where the painter had it, at the same turn, slips
// into place.
const settling_distance = 20

// How far an arrow key moves a piece.
pub const stride = 10

pub type Game { pub readonly sketch: Sketch, pub readonly pieces: List<Piece> }
  // The player always has just the glass that the sketch was made from.
  claim @pieces.size == @sketch.pieces.size
  claim every i in 0..@pieces.size { @pieces[i].glass == @sketch.pieces[i].glass }
  // No piece ever hangs with its middle outside the hoop.
  claim every piece in @pieces { allowed(piece.pose) == piece.pose }

// Without a pose for every piece, the game begins with all the glass on the table.
pub fn Game.new(take sketch: Sketch, poses: [Pose] = []) -> Game {
  claim result.sketch == sketch
  claim every i, piece in result.pieces {
    if poses.size == sketch.pieces.size {
      piece.pose == allowed(poses[i])
    } else {
      not piece.is_hung()
    }
  }

  pieces = List.filled_by(sketch.pieces.size, i => Piece {
    glass: sketch.pieces[i].glass,
    pose: if poses.size == sketch.pieces.size { allowed(poses[i]) } else { first_pose(i) },
  })

  Game { sketch, pieces }
}

fn first_pose(index: Int) -> Pose { Pose { turn: first_turns[index % first_turns.size] } }

pub fn Game.poses(self) -> List<Pose> { @pieces.map(piece => piece.pose) }
pub fn Game.hung_count(self) -> Int { @pieces.count(piece => piece.is_hung()) }
pub fn Game.matched_count(self) -> Int { @sketch.spots.count(spot => spot.mismatch(@pieces) == 0) }

pub fn Game.mismatch(self) -> Int {
  claim result == light.total_off(@pieces, @sketch.spots)

  light.mismatch(@pieces, @sketch.spots)
}

// This is what finishes a sketch. It's also true of every draft, which has no spots.
pub fn Game.all_spots_match(self) -> Bool {
  claim result == every spot in @sketch.spots { shade_at(@pieces, spot.at) == spot.wanted }

  @mismatch() == 0
}

// The sun comes out for a finished sketch, and never for a draft.
pub fn Game.is_sunny(self) -> Bool { not @sketch.spots.is_empty() and @all_spots_match() }

pub fn Game.advice(self) -> Advice? {
  // No removal beats the advice, or helps at all if there's none.
  claim every index in 0..@pieces.size {
    light.mismatch(taken_down(@pieces, index), @sketch.spots)
      >= (result?.mismatch_after else @mismatch())
  }

  // Nobody is told to take down a piece that's in its place, if a misplaced one would help as much.
  claim if result is some(given) and not covers_other_spots(self, given.index) {
    every index in 0..@pieces.size {
      if covers_other_spots(self, index) {
        light.mismatch(taken_down(@pieces, index), @sketch.spots) > given.mismatch_after
      }
    }
  }

  best_removal(@pieces, @sketch.spots, is_misplaced: @which_are_misplaced())
}

// What's offered beside the advice. The caller has that already, and it's slow to work out again.
pub fn Game.offer(self, given: Advice?) -> Offer? {
  claim if given is none { result is none }
  claim if result is some(offer) {
    offer.is_offered.size == @pieces.size
      and offer.count() >= 2
      and offer.mismatch_after == off_without(@pieces, offer.is_offered, @sketch.spots)
  }

  // It includes the piece that the advice names, and does better than the advice.
  claim if given == @advice() and given is some(advice) and result is some(offer) {
    offer.is_offered[advice.index] and offer.mismatch_after < advice.mismatch_after
  }

  // No choice that includes that piece does better, or beats the advice at all if there's no offer.
  claim if given == @advice() and given is some(advice) {
    every other: List<Bool> {
      if other.size == @pieces.size and other[advice.index] {
        off_without(@pieces, other, @sketch.spots)
          >= (result?.mismatch_after else advice.mismatch_after)
      }
    }
  }

  // A piece that's on the table, or that does no harm where it hangs, is never offered.
  claim if given == @advice() and result is some(offer) {
    every index, piece in @pieces {
      if offer.is_offered[index] {
        piece.is_hung() and light.total_off(taken_down(@pieces, index), @sketch.spots) < @mismatch()
      }
    }
  }

  prove every index in 0..@pieces.size {
    taken_down(@pieces, index) == cleared(@pieces, only(index, @pieces.size))
  }

  named = try given?.index
  best_offer(@pieces, @sketch.spots, named, @which_are_misplaced())
}

pub fn Game.set_pose(edit self, index: Int, pose: Pose) {
  require 0 <= index < @pieces.size
  claim @sketch == old @sketch
  claim @pieces[index].pose == allowed(pose)
  claim every other in 0..@pieces.size { other == index or @pieces[other] == (old @pieces)[other] }

  @pieces[index].pose = allowed(pose)
}

pub fn Game.take_down(edit self, index: Int) {
  require 0 <= index < @pieces.size
  claim @sketch == old @sketch and not @pieces[index].is_hung()
  claim every other in 0..@pieces.size { other == index or @pieces[other] == (old @pieces)[other] }

  // This is the move that the advice recommends, so it has to do what the advice promised.
  claim if old @advice() is some(given) and given.index == index {
    @mismatch() == given.mismatch_after and @mismatch() < old @mismatch()
  }

  @pieces = taken_down(@pieces, index)
}

pub fn Game.take_down_all(edit self, is_down: [Bool]) {
  require is_down.size == @pieces.size
  claim @sketch == old @sketch and @pieces == cleared(old @pieces, is_down)

  @pieces = all_taken_down(@pieces, is_down)
}

pub type Handling = drag_or_turn | arrow_key

// Where a piece comes to rest if it's left in this pose.
pub fn Game.settled(self, index: Int, pose: Pose, after: Handling = :drag_or_turn) -> Pose {
  // Settling never turns a piece, hangs a loose one, or takes down a hung one.
  claim result.turn == pose.turn and (result.place is none) == (pose.place is none)
  claim result == pose or result == @sketch.pieces[index].pose
  claim if not @sketch.pieces[index].is_hung() { result == pose }

  painted = @sketch.pieces[index].pose
  (some(place), some(home)) = (pose.place, painted.place) else return pose
  if pose.turn == painted.turn and is_near_enough(place.minus(home), after) {
    painted
  } else {
    pose
  }
}

// The keys can always come within half a stride of a place, and a whole stride always takes a piece
// out of reach again.
fn is_near_enough(gap: Point, after: Handling) -> Bool {
  match after {
    :drag_or_turn => gap.is_within(settling_distance)
    :arrow_key => max(gap.x.abs(), gap.y.abs()) <= stride / 2
  }
}

// Whether a piece covers any different spots than it did for the painter.
pub spec fn covers_other_spots(game: Game, index: Int) -> Bool {
  any spot in game.sketch.spots {
    is_over(game.pieces[index], spot.at) != is_over(game.sketch.pieces[index], spot.at)
  }
}

pub fn Game.is_misplaced(self, index: Int) -> Bool {
  claim result == covers_other_spots(self, index)

  (ours, painted) = (@pieces[index], @sketch.pieces[index])
  @sketch.spots.any(spot => ours.absorbs_at(spot.at) != painted.absorbs_at(spot.at))
}

fn Game.which_are_misplaced(self) -> List<Bool> {
  List.filled_by(@pieces.size, index => @is_misplaced(index))
}

pub fn Game.first_misplaced(self) -> Int? {
  claim if result is some(index) { 0 <= index < @pieces.size and @is_misplaced(index) }
  claim if result is none {
    every index in 0..@pieces.size { @is_misplaced(index) returns _ and not @is_misplaced(index) }
  }

  for index in 0..@pieces.size {
    if @is_misplaced(index) { return index }
  }

  none
}

// A game with no misplaced piece is finished, so there's always a hint for one that isn't.
pub proof fn hints_never_run_out(game: Game) {
  require every index in 0..game.pieces.size { not game.is_misplaced(index) }

  // This only rules out numbers that are large enough to overflow.
  require every index in 0..game.pieces.size { game.is_misplaced(index) returns _ }
  require every spot in game.sketch.spots {
    shade_at(game.pieces, spot.at) returns _ and shade_at(game.sketch.pieces, spot.at) returns _
  }

  claim game.all_spots_match()

  prove every spot in game.sketch.spots { shade_at(game.pieces, spot.at) == spot.wanted } by {
    same_glass_gives_same_shade(game.pieces, game.sketch.pieces, spot.at)
  }
}

// The player can always finish, by hanging the glass as the painter did.
pub proof fn every_sketch_can_be_finished(game: Game) {
  require every i in 0..game.pieces.size {
    game.pieces[i].pose == allowed(game.sketch.pieces[i].pose)
  }

  claim game.all_spots_match()
}
