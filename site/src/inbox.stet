// The sketches that links have brought, until they're moved into the list of the player's own. Tabs
// that write one key at the same moment lose all but one write, so each of these has its own key.
import json
import page
import storage
import ./collection { Kept }
import ./own
import ./rules/light { Pose }
import ./studio/picture { Picture }

const prefix = "suncatcher-link/"

// Each key and its text. The keys sort by their times.
var saved = saved_now()

live other_tabs = storage.watch(prefix, on.outside_change: own.look_again())
live arrivals = @saved.filter_map(((key, text)) => own.read_kept(text).map(kept => (key, kept)))

// Oldest first.
pub live sketches = @arrivals.map(((_, kept)) => kept)

fn saved_now() -> List<(Text, Text)> {
  keys = Storage.keys(:unsent).filter(key => key.starts_with(prefix))
  keys.filter_map(key => Storage.get(:unsent, key).map(text => (key, text)))
}

// Returns whether anything has changed.
pub fn look_again() -> Bool {
  latest = saved_now()
  if latest == @saved { return false }
  @saved = latest
  true
}

// These two return false if nothing was saved.
pub fn add(picture: Picture) -> Bool {
  write(["{prefix}{Clock.now().ms().zero_pad(15)}-{page.uuid()}"], json.encode(Kept { picture }))
}

pub fn keep(picture: Picture, poses: [Pose]) -> Bool {
  write(keys_of([picture]), json.encode(Kept { picture, poses }))
}

pub fn remove(pictures: [Picture]) { _ = write(keys_of(pictures), none) }

// A link that was opened in two tabs at once has two.
fn keys_of(pictures: [Picture]) -> List<Text> {
  @arrivals.filter(((_, kept)) => pictures.has(kept.picture)).map(((key, _)) => key)
}

fn write(keys: [Text], text: Str?) -> Bool {
  var is_saved = not keys.is_empty()
  for key in keys {
    if not Storage.set(:unsent, key, text) { is_saved = false }
  }

  _ = look_again()
  is_saved
}
