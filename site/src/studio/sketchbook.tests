import ./fairness { expect_fair }

test "every sketch is fair, and has the spots and the spares that its design asks for" {
  for i in 0..drawn_count {
    sketch = sketch_on(i)
    expect_fair(sketch)
    expect sketch.spots.size == designs[i].spot_count
    expect sketch.spare_count() == designs[i].spare_count
  }
}
