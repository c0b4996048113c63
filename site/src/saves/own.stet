// The player's own sketches, as this browser remembers them. Like the drafts, they're saved apart
// from the shelf.
import storage
import ../rules/light { Pose }
import ../studio/picture { Painted, Picture }
import ./collection { Kept, read_kept }
import ./inbox
import ./news
import ./saved_list { items_in, write_list }

fn read_all(text: Str) -> List<Kept>? {
  var all = List<Kept>(), seen = Set<Picture>()
  for kept in items_in(text).filter_map(read_kept) {
    if seen.has(kept.picture) { continue }
    seen.add(kept.picture)
    all.push(kept)
  }

  all
}

live saved = storage.slot(
  "suncatcher-own",
  List<Kept>(),
  from_text: read_all,
  to_text: write_list<Kept>,
  area: :unsent,
  on.outside_change: news.note(),
)

live listed = with_arrivals(@saved.value, inbox.sketches)

fn with_arrivals(take all: List<Kept>, arrivals: [Kept]) -> List<Kept> {
  collection.add_each(edit all, arrivals)
  all
}

// Newest first. A damaged save may have one that can't be painted, which is passed over.
pub live pictures = @listed.map(kept => kept.picture)

pub fn reread_list() {
  @saved.read_again()
  inbox.reread_arrivals()
}

pub fn has(picture: Picture) -> Bool { collection.holds(@listed, picture) }

pub fn poses_on(picture: Picture) -> List<Pose> {
  @listed.first_where(kept => kept.picture == picture)?.poses else []
}

// The next one down the list.
pub fn after(picture: Picture) -> Painted? {
  for older in @pictures[(try @pictures.find(picture)) + 1..] {
    if Painted.of(older) is some(painted) { return painted }
  }

  none
}

// Links are followed in many tabs at once, so this leaves the list alone. If the browser won't save
// the sketch, though, the list holds it for now and tells the player.
pub fn receive(picture: Picture) {
  if has(picture) { return }
  if not inbox.add(picture) { add(picture, []) }
}

pub fn add(picture: Picture, poses: [Pose]) {
  change(all => collection.add(edit all, Kept { picture, poses }))
}

// Playing a link's sketch leaves the list alone too, since a crash may have left that out of date.
pub fn keep(picture: Picture, poses: [Pose]) {
  if not collection.holds(@saved.value, picture) and inbox.keep(picture, poses) { return }
  change(all => collection.rehang(edit all, picture, poses))
}

pub fn remove(picture: Picture) {
  inbox.remove([picture])
  change(all => collection.remove(edit all, picture))
}

// Only the player's own hand changes the list, in one tab at a time. The inbox moves into it first.
fn change(make_change: pure fn(edit List<Kept>)) {
  reread_list()
  arrivals = copy inbox.sketches
  @saved.change(all => {
    collection.add_each(edit all, arrivals)
    make_change(edit all)
  })

  if not @saved.has_failed { inbox.remove(arrivals.map(kept => kept.picture)) }
}
