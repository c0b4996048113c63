import json
import ../testing/fairness { expect_fair }

test "every sketch is fair, and has the spots and the spares that its design asks for" {
  for i in 0..drawn_count {
    sketch = sketch_on(i)
    expect_fair(sketch)
    expect sketch.spots.size == designs[i].spot_count
    expect sketch.spare_count() == designs[i].spare_count
  }
}

// A save has only page numbers and poses. So if this fails, players' hangings would come back on
// other glass or other spots. Don't change the number until their saves have been carried over.
test "every page has the glass and the spots that its hangings were saved for" {
  set_time_limit(120s)
  var fingerprint = 0
  for page in 0..371 {
    sketch = sketch_on(page)
    glass = sketch.pieces.map(it => it.glass.name() + json.encode(it.glass.outline.points))
    spots = sketch.spots.map(
      it => "{json.encode(it.at)} {it.wanted.red} {it.wanted.green} {it.wanted.blue}"
    )
    for byte in (glass + spots).join(";").bytes {
      fingerprint = (fingerprint * 257 + byte) % 1_000_000_007
    }
  }

  expect fingerprint == 223768507
}
