import ../testing/fairness { expect_fair }
import ./sketchbook { tide_count }

test "every tide is fair" {
  set_time_limit(120s)
  expect_fair(tide(each(1..=tide_count)))
}

test "a tide is the same each time, and differs from the next" {
  expect tide(7) == tide(7)
  expect tide(7).spots != tide(8).spots
}
