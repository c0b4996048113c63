// A player's own picture, and the sketch that's painted from it.
import json { Json }
import unicode
import ../rules/geometry { Point }
import ../rules/light { Piece, Pose }
import ../rules/sketch { Sketch, is_in_hoop }
import ./sketchbook { PageNumber, sketch_on }
import ./picture_spots { NoRoom, marks_for_picture }

pub const longest_title = 40
const fewest_pieces = 3

// This leaves room to steer a piece all round its place with the keys.
const furthest_place = 250

// All that a save or a link holds of a sketch. The poses are in the order of the handful.
pub data Picture { title: Text, handful: PageNumber, poses: List<Pose> }
pub Picture is Json

// Two pictures are the same sketch just when they're equal once they've been tidied.
pub fn Picture.tidied(self) -> Picture {
  // It keeps every hung piece's place and turn, and nothing of a spare's.
  claim result.title == unicode.trim(@title) and result.handful == @handful
  claim result.poses.size == @poses.size
  claim every i, pose in @poses {
    result.poses[i] == if pose.place is none { Pose {} } else { pose }
  }

  Picture {
    title: unicode.trim(@title),
    handful: @handful,
    poses: @poses.map(pose => if pose.place is none { Pose {} } else { pose }),
  }
}

pub proof fn tidying_once_is_enough(picture: Picture) {
  claim picture.tidied().tidied() == picture.tidied()
}

// The number is the index of the piece at fault.
pub type Refusal = bad_title | too_few_pieces | near_rim(Int) | no_room(Int)

// Only `paint` makes one, whether its picture comes from a draft, a link or a save.
pub type Painted { pub readonly picture: Picture, pub readonly sketch: Sketch }
  // It has just its handful's glass, hung as the picture has it, and never far out in the hoop.
  claim @sketch.title == @picture.title
  claim @sketch.pieces.size == sketch_on(@picture.handful).pieces.size
  claim every i, piece in @sketch.pieces {
    piece.glass == sketch_on(@picture.handful).pieces[i].glass
  }
  claim every i, piece in @sketch.pieces { @picture.poses.get(i) == piece.pose }
  claim every piece in @sketch.pieces { not is_too_far(piece.pose) }

// No piece's middle may be more than 250 from the hoop's. The claims hold `is_near_rim` to this, so
// keep the two apart.
pub spec fn is_too_far(pose: Pose) -> Bool {
  pose.place is some(place) and place.x * place.x + place.y * place.y > 250 * 250
}

// Returns none for a picture that "Paint it" would refuse, or that no draft could hold.
pub fn Painted.of(picture: Picture) -> Painted? {
  handful = sketch_on(picture.handful).pieces
  if picture.poses.size != handful.size { return none }
  paint(picture) catch _ { none }
}

pub fn paint(draft: Picture) -> Painted fails Refusal { paint_tidy(draft.tidied()) }

fn paint_tidy(picture: Picture) -> Painted fails Refusal {
  require picture.poses.size == sketch_on(picture.handful).pieces.size
  claim if succeeds { result.picture == picture }

  // It gives the first reason that applies, and the first piece that's too near the rim.
  spec has_title = 1 <= picture.title.char_count() <= 40
  spec has_three = picture.poses.count(pose => pose.place is not none) >= 3
  claim (fails Refusal.bad_title) == not has_title
  claim (fails Refusal.too_few_pieces) == (has_title and not has_three)
  claim (fails Refusal.near_rim(_)) == (has_title and has_three and picture.poses.any(is_too_far))
  claim if fails Refusal.near_rim(index) { picture.poses.find_where(is_too_far) == index }

  if not 1 <= picture.title.char_count() <= longest_title { fail Refusal.bad_title }
  if picture.poses.count(pose => pose.place is not none) < fewest_pieces {
    fail Refusal.too_few_pieces
  }

  for index, pose in picture.poses {
    if pose.place is some(place) and is_near_rim(place) { fail Refusal.near_rim(index) }
  }

  handful = sketch_on(picture.handful).pieces
  pieces =
    List.filled_by(handful.size, i => Piece { glass: handful[i].glass, pose: picture.poses[i] })
  marks = marks_for_picture(pieces) catch NoRoom { index } { fail Refusal.no_room(index) }
  Painted { picture, sketch: Sketch(picture.title, pieces, marks) }
}

// The hoop is tested first, so that a wild number in a link is never squared.
fn is_near_rim(place: Point) -> Bool { not (is_in_hoop(place) and place.is_within(furthest_place)) }
