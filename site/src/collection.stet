// The player's own sketches, newest first, and every change that's made to them.
import json { Json }
import ./rules/light { Pose }
import ./studio/picture { Picture }

// One of the player's sketches, and its hanging.
pub data Kept { picture: Picture, poses: List<Pose> = [] }
pub Kept is Json { is_saved = true }

pub fn holds(all: [Kept], picture: Picture) -> Bool { all.any(kept => kept.picture == picture) }

// One that's there already keeps its hanging, and its place in the list.
pub fn add(edit all: List<Kept>, take new: Kept) {
  if not holds(all, new.picture) { all.insert(0, new) }
}

pub fn rehang(edit all: List<Kept>, picture: Picture, poses: [Pose]) {
  for edit kept in all {
    if kept.picture == picture { kept.poses = poses }
  }
}

pub fn remove(edit all: List<Kept>, picture: Picture) { all.retain(kept => kept.picture != picture) }
