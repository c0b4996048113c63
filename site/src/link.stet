// A link holds a picture after its "#", which a browser sends to no server.
import codec { base64_url_safe }
import json
import ./studio/picture { Painted, Picture, tidying_once_is_enough }

const prefix = "sketch="

pub fn fragment_for(picture: Picture) -> Text {
  prefix + codec.base64_with(json.encode(picture), base64_url_safe)
}

// A link that's cut short has lost its JSON's closing brace, so it's never taken for another.
fn picture_in(fragment: Str) -> Picture? {
  bytes = try codec.from_base64_exact(try fragment.strip_prefix(prefix), base64_url_safe)
  json.try_decode<Picture>(try bytes.utf8())
}

pub fn sketch_in(fragment: Str) -> Painted? { Painted.of(try picture_in(fragment)) }

pub proof fn a_link_holds_its_picture(picture: Picture) {
  claim picture_in(fragment_for(picture)) == picture

  codec.base64_round_trip(json.encode(picture), base64_url_safe)
}

// Whatever draft was painted, its link gives just the same glass, title, spots and shades.
pub proof fn a_friend_gets_the_same_sketch(draft: Picture) {
  claim if Painted.of(draft) returns some(painted) {
    if sketch_in(fragment_for(painted.picture)) returns received { received == painted }
  }

  a_link_holds_its_picture(draft.tidied())
  tidying_once_is_enough(draft)
}
