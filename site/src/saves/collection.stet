// The player's own sketches, newest first, and every change that's made to them.
import json { Json }
import ../rules/light { Pose }
import ../studio/picture { Picture }
import ./saved_list { parse_leniently }

// One of the player's sketches, and its hanging.
pub data Kept { picture: Picture, poses: List<Pose> = [] }
pub Kept is Json { is_saved = true }

// If only its hanging can't be read, the sketch begins afresh.
pub fn read_kept(text: Text) -> Kept? {
  item = try parse_leniently(text)
  picture = try json.try_decode<Picture>(item.at("picture").json())
  Kept {
    picture: picture.tidied(),
    poses: json.try_decode<List<Pose>>(item.at("poses").json()) else [],
  }
}

pub fn holds(all: [Kept], picture: Picture) -> Bool { all.any(kept => kept.picture == picture) }

pub fn add(edit all: List<Kept>, take new: Kept) {
  // One that's there already keeps its hanging, and its place in the list.
  claim all
    == if any kept in old all { kept.picture == new.picture } { old all } else { [new] + old all }

  if not holds(all, new.picture) { all.insert(0, new) }
}

pub fn add_each(edit all: List<Kept>, arrivals: [Kept]) {
  // Each is then there, and those that were there already follow the new ones, just as they were.
  claim every new in arrivals { holds(all, new.picture) }
  claim all.size >= old all.size and all[all.size - old all.size..] == old all

  for new in arrivals { add(edit all, new) }
}

pub fn rehang(edit all: List<Kept>, picture: Picture, poses: [Pose]) {
  // A move changes no picture and no other hanging, and never brings back a sketch that has gone.
  claim all.size == old all.size
  claim every i, was in old all {
    all[i].picture == was.picture
      and all[i].poses == if was.picture == picture { poses } else { was.poses }
  }

  for edit kept in all {
    if kept.picture == picture { kept.poses = poses }
  }
}

pub fn remove(edit all: List<Kept>, picture: Picture) {
  // The others stay as they were, in their order.
  claim all == (old all).filter(kept => kept.picture != picture)

  all.retain(kept => kept.picture != picture)
}
