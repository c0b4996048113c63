// The sketches that links have brought, until they're moved into the list of the player's own. Tabs
// that write one key at the same moment lose all but one write, so each of these has its own key.
import json
import page
import storage
import ../rules/light { Pose }
import ../studio/picture { Picture }
import ./collection { Kept, read_kept }
import ./news

const prefix = "suncatcher-link/"

// `kept` is none if the text can't be read.
data Arrival { text: Text, kept: Kept? }

// The keys sort by their times.
var arrivals = read(Map())

live other_tabs = storage.watch(prefix, on.outside_change: reread_arrivals())

// Oldest first.
pub live sketches = @arrivals.values().filter_map(arrival => arrival.kept)

// This is done for each move, so it only parses what has changed.
fn read(known: Map<Text, Arrival>) -> Map<Text, Arrival> {
  var all = Map<Text, Arrival>()
  for key in Storage.keys(:unsent).filter(key => key.starts_with(prefix)) {
    text = Storage.get(:unsent, key) else continue
    all[key] = if known.get(key) is some(arrival) and arrival.text == text {
      arrival
    } else {
      Arrival { text, kept: read_kept(text) }
    }
  }

  all
}

pub fn reread_arrivals() {
  latest = read(@arrivals)
  if latest == @arrivals { return }
  @arrivals = latest
  news.note()
}

// These two return false if nothing was saved.
pub fn add(picture: Picture) -> Bool {
  write(["{prefix}{Clock.now().ms().zero_pad(15)}-{page.uuid()}"], json.encode(Kept { picture }))
}

pub fn keep(picture: Picture, poses: [Pose]) -> Bool {
  write(keys_of([picture]), json.encode(Kept { picture, poses }))
}

pub fn remove(pictures: [Picture]) { _ = write(keys_of(pictures), none) }

// A link that was opened in two tabs at once has two.
fn keys_of(pictures: [Picture]) -> List<Text> {
  @arrivals.keys().filter(key => @arrivals[key].kept is some(kept) and pictures.has(kept.picture))
}

fn write(keys: [Text], text: Str?) -> Bool {
  var is_saved = not keys.is_empty()
  for key in keys {
    if not Storage.set(:unsent, key, text) { is_saved = false }
  }

  @arrivals = read(@arrivals)
  is_saved
}
