import ./studio/picture { paint }
import ./testing/fairness { expect_fair }
import ./testing/hangings { buoy }

test "a link holds any picture" (picture: Picture) {
  expect picture_in(fragment_for(picture)) == picture
}

test "a link gives the painter's sketch, and holds none if it's cut short anywhere" {
  painted = paint(buoy(title: each("Buoy", "Buoys", "Buoyed", `}]}"\ 🌊`)))
  fragment = fragment_for(painted.picture)
  expect sketch_in(fragment) == painted
  for size in 0..fragment.size { expect sketch_in(fragment[..size]) is none }
}

test "a link with anything in place of one of its parts holds no sketch, or one that's fair" (
  junk: json.Sample,
) {
  part = each(`"Buoy"`, `0,"poses"`, `{"turn":0}`, `{"x":0,"y":100}`, "-150", "6")
  damaged = json.encode(junk.tree()) + (if part.ends_with(`"poses"`) { `,"poses"` } else { "" })
  text = json.encode(buoy()).replace(part, damaged)
  if sketch_in(prefix + codec.base64_url(text)) is some(painted) { expect_fair(painted.sketch) }
}
