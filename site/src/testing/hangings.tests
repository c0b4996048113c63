// The hangings that many tests begin from.
import random { Rng }
import ../link { fragment_for }
import ../rules/geometry { Point }
import ../rules/light { Piece, Pose }
import ../studio/picture { Picture }
import ../studio/sketchbook { sketch_on }
import ../vector { Vector }

pub fn hung_at(x: Int, y: Int, turn: Int = 0) -> Pose { Pose { place: Point { x, y }, turn } }

// A small picture with one overlap. It hangs First Boat's thin blue slab, thin brown pebble and
// thin blue wedge.
pub fn buoy(title: Str = "Buoy") -> Picture {
  poses: List<Pose> = [
    hung_at(0, 100),
    Pose {},
    Pose {},
    Pose {},
    hung_at(0, 50, turn: 3),
    hung_at(0, -150, turn: 6),
  ]
  Picture { title, handful: 0, poses }
}

pub fn link_to(title: Str) -> Text { "#{fragment_for(buoy(title: title))}" }

// First Boat with its thin blue slab in place, and its thick brown shard, thin green wedge and thin
// brown pebble astray.
pub fn muddle() -> List<Pose> {
  [hung_at(5, 132), Pose {}, hung_at(-130, -20), hung_at(0, -200), hung_at(-70, 200), Pose {}]
}

// Some of a handful, hung at any turns within `spread` of the middle.
pub fn scattered(page: Int, spread: Int, share: F64, edit rng: Rng) -> List<Piece> {
  sketch_on(page).pieces.map(piece => {
    place = Vector.polar(F64(spread - 1) * rng.float().sqrt(), 6.3 * rng.float()).rounded()
    turn = rng.below(24)
    Piece { ..piece, pose: if rng.chance(share) { Pose { place, turn } } else { Pose { turn } } }
  })
}
