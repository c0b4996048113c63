// A player's own picture, and the sketch that's painted from it.
import json { Json }
import unicode
import ../rules/geometry { Point }
import ../rules/light { Piece, Pose }
import ../rules/sketch { Sketch, is_in_hoop }
import ./sketchbook { PageNumber, sketch_on }
import ./spotting { NoRoom, choose_marks }

pub const longest_title = 40
const fewest_pieces = 3

// This leaves room to steer a piece all round its place with the keys.
const furthest_place = 250

// All that a save or a link holds of a sketch. The poses are in the order of the handful.
pub data Picture { title: Text, handful: PageNumber, poses: List<Pose> }
pub Picture is Json

// Two pictures are the same sketch just when they're equal once they've been tidied.
pub fn Picture.tidied(self) -> Picture {
  Picture {
    title: unicode.trim(@title),
    handful: @handful,
    poses: @poses.map(pose => if pose.place is none { Pose {} } else { pose }),
  }
}

// The number is the index of the piece at fault.
pub type Refusal = bad_title | too_few_pieces | near_rim(Int) | no_room(Int)

// Only `paint` makes one, whether its picture comes from a draft, a link or a save.
pub type Painted { pub readonly picture: Picture, pub readonly sketch: Sketch }

// Returns none for a picture that "Paint it" would refuse, or that no draft could hold.
pub fn Painted.of(picture: Picture) -> Painted? {
  handful = sketch_on(picture.handful).pieces
  if picture.poses.size != handful.size { return none }
  paint(picture) catch _ { none }
}

pub fn paint(draft: Picture) -> Painted fails Refusal {
  picture = draft.tidied()
  if not 1 <= picture.title.char_count() <= longest_title { fail Refusal.bad_title }
  if picture.poses.count(pose => pose.place is not none) < fewest_pieces {
    fail Refusal.too_few_pieces
  }

  for index, pose in picture.poses {
    if pose.place is some(place) and is_near_rim(place) { fail Refusal.near_rim(index) }
  }

  handful = sketch_on(picture.handful).pieces
  pieces =
    List.filled_by(handful.size, i => Piece { glass: handful[i].glass, pose: picture.poses[i] })
  marks = choose_marks(pieces) catch NoRoom { index } { fail Refusal.no_room(index) }
  Painted { picture, sketch: Sketch(picture.title, pieces, marks) }
}

// The hoop is tested first, so that a wild number in a link is never squared.
fn is_near_rim(place: Point) -> Bool { not (is_in_hoop(place) and place.is_within(furthest_place)) }
