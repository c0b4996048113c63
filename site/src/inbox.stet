// The sketches that links have brought, until they're moved into the list of the player's own. Tabs
// that write one key at the same moment lose all but one write, so each of these has its own key.
import json
import page
import storage
import ./own
import ./studio/picture { Picture }

const prefix = "suncatcher-link/"

data Arrival { key: Text, picture: Picture }

var keys = saved_keys()
var arrivals = read(@keys)

live other_tabs = storage.watch(prefix, on.outside_change: own.look_again())

// Oldest first.
pub live pictures = @arrivals.map(arrival => arrival.picture)

fn saved_keys() -> List<Text> { Storage.keys(:unsent).filter(key => key.starts_with(prefix)) }

fn read(wanted: [Text]) -> List<Arrival> {
  wanted.filter_map(key => {
    picture = try json.try_decode<Picture>(try Storage.get(:unsent, key))
    Arrival { key, picture: picture.tidied() }
  })
}

// Returns whether anything has changed.
pub fn look_again() -> Bool {
  latest = saved_keys()
  if latest == @keys { return false }
  @arrivals = read(latest)
  @keys = latest
  true
}

// Returns false if the browser won't save it. The keys sort by their times.
pub fn add(picture: Picture) -> Bool {
  key = "{prefix}{Clock.now().ms().zero_pad(15)}-{page.uuid()}"
  is_saved = Storage.set(:unsent, key, json.encode(picture))
  _ = look_again()
  is_saved
}

pub fn remove(unwanted: [Picture]) {
  for arrival in @arrivals {
    if unwanted.has(arrival.picture) { _ = Storage.set(:unsent, arrival.key, none) }
  }

  _ = look_again()
}
