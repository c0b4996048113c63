// The player's own sketches, as this browser remembers them. Like the drafts, they're saved apart
// from the shelf.
import json
import storage
import ./collection { Kept }
import ./play
import ./rules/light { Pose }
import ./saved_list { items_in, parse_leniently, write_list }
import ./studio/picture { Painted, Picture }

fn read_all(text: Str) -> List<Kept>? {
  var all = List<Kept>(), seen = Set<Picture>()
  for kept in items_in(text).filter_map(read_kept) {
    if seen.has(kept.picture) { continue }
    seen.add(kept.picture)
    all.push(kept)
  }

  all
}

// If only its hanging can't be read, the sketch begins afresh.
fn read_kept(text: Text) -> Kept? {
  item = try parse_leniently(text)
  picture = try json.try_decode<Picture>(item.at("picture").json())
  Kept {
    picture: picture.tidied(),
    poses: json.try_decode<List<Pose>>(item.at("poses").json()) else [],
  }
}

live saved = storage.slot(
  "suncatcher-own",
  List<Kept>(),
  from_text: read_all,
  to_text: write_list<Kept>,
  area: :unsent,
  on.outside_change: play.catch_up(),
)

// Newest first. A damaged save may have one that can't be painted, which is passed over.
pub live pictures = @saved.value.map(kept => kept.picture)

pub fn look_again() { @saved.read_again() }
pub fn has(picture: Picture) -> Bool { collection.holds(@saved.value, picture) }

pub fn poses_on(picture: Picture) -> List<Pose> {
  @saved.value.first_where(kept => kept.picture == picture)?.poses else []
}

// The next one down the list.
pub fn after(picture: Picture) -> Painted? {
  for older in @pictures[(try @pictures.find(picture)) + 1..] {
    if Painted.of(older) is some(painted) { return painted }
  }

  none
}

pub fn add(painted: Painted, poses: [Pose]) {
  @saved.change(all => collection.add(edit all, Kept { picture: painted.picture, poses }))
}

pub fn keep(picture: Picture, poses: [Pose]) {
  @saved.change(all => collection.rehang(edit all, picture, poses))
}

pub fn remove(picture: Picture) { @saved.change(all => collection.remove(edit all, picture)) }
