// The player's own sketches, as this browser remembers them. Like the drafts, they're saved apart
// from the shelf.
import json
import storage
import ./collection { Kept }
import ./inbox
import ./last_save
import ./play
import ./rules/light { Pose }
import ./saved_list { items_in, parse_leniently, write_list }
import ./studio/picture { Painted, Picture }

fn read_all(text: Str) -> List<Kept>? {
  var all = List<Kept>(), seen = Set<Picture>()
  for kept in items_in(text).filter_map(read_kept) {
    if seen.has(kept.picture) { continue }
    seen.add(kept.picture)
    all.push(kept)
  }

  all
}

// If only its hanging can't be read, the sketch begins afresh.
fn read_kept(text: Text) -> Kept? {
  item = try parse_leniently(text)
  picture = try json.try_decode<Picture>(item.at("picture").json())
  Kept {
    picture: picture.tidied(),
    poses: json.try_decode<List<Pose>>(item.at("poses").json()) else [],
  }
}

live saved = storage.slot(
  "suncatcher-own",
  List<Kept>(),
  from_text: read_all,
  to_text: write_list<Kept>,
  area: :unsent,
  on.outside_change: play.catch_up(),
)

// When any tab last removed a sketch.
live last_removal = storage.slot<Int>("suncatcher-removed", 0, area: :unsent, shows_notice: false)

// The sketches that links have brought to this tab, and when.
var received = List<(Picture, Int)>()

live listed = with_arrivals(@saved.value, inbox.pictures)

fn with_arrivals(take all: List<Kept>, arrivals: [Picture]) -> List<Kept> {
  collection.add_bare(edit all, arrivals)
  all
}

// Newest first. A damaged save may have one that can't be painted, which is passed over.
pub live pictures = @listed.map(kept => kept.picture)

// The list comes first, or a sketch that has just moved there would seem to have gone.
pub fn look_again() {
  @last_removal.read_again()
  @saved.read_again()
  if inbox.look_again() { play.catch_up() }
}

pub fn has(picture: Picture) -> Bool { collection.holds(@listed, picture) }

pub fn poses_on(picture: Picture) -> List<Pose> {
  @listed.first_where(kept => kept.picture == picture)?.poses else []
}

// The next one down the list.
pub fn after(picture: Picture) -> Painted? {
  for older in @pictures[(try @pictures.find(picture)) + 1..] {
    if Painted.of(older) is some(painted) { return painted }
  }

  none
}

pub fn receive(picture: Picture) {
  look_again()
  @received.push((picture, last_save.note()))
  if not has(picture) { post(picture) }
}

// If a link's sketch has gone though nothing has been removed since, a crash's recovery erased it.
pub fn receive_lost() {
  for (picture, time) in copy @received {
    if time > @last_removal.value and not has(picture) { post(picture) }
  }
}

// Links are followed in many tabs at once, so this leaves the list alone. If the browser won't save
// the sketch, though, the list holds it for now and tells the player.
fn post(picture: Picture) {
  if not inbox.add(picture) { add(picture, []) }
}

pub fn add(picture: Picture, poses: [Pose]) {
  change(all => collection.add(edit all, Kept { picture, poses }))
}

pub fn keep(picture: Picture, poses: [Pose]) {
  change(all => collection.rehang(edit all, picture, poses))
}

pub fn remove(picture: Picture) {
  look_again()
  @last_removal.set(last_save.note())
  inbox.remove([picture])
  change(all => collection.remove(edit all, picture))
}

// Only the player's own hand changes the list, in one tab at a time. The inbox moves into it first.
fn change(make_change: pure fn(edit List<Kept>)) {
  look_again()
  _ = last_save.note()
  arrivals = copy inbox.pictures
  @saved.change(all => {
    collection.add_bare(edit all, arrivals)
    make_change(edit all)
  })

  if not @saved.has_failed { inbox.remove(arrivals) }
}
