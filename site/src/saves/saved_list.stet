// Saves a list so that an item that's damaged, in any way, costs none of the others.
import json { Json }

// It's JSON, with each item on a line of its own.
pub fn write_list<T: Json>(items: List<T>) -> Text {
  "[\n" + items.map(item => json.encode(item)).join(",\n") + "\n]"
}

// The text of each item. If the damage has left the whole no longer JSON, the lines tell them
// apart.
pub fn items_in(text: Str) -> List<Text> {
  list =
    parse_leniently(text) else return text.lines().map(line => line.strip_suffix(",") else line)
  var items = List<Text>()
  for item in list.root().as_list() else json.no_items { items.push(item.json()) }
  items
}

// This takes any JSON, and leaves it to each part's own reader to find fault.
pub fn parse_leniently(text: Str) -> json.Doc? {
  options = json.Options { allow_duplicates: true, keep_deeper_raw: true }
  json.parse_with(text, options) catch _ { none }
}
