import ../testing/samples { square }
import ./geometry { Point }
import ./glass { Shade }

const sea = [Spot { name: "Sea", at: Point {}, wanted: Shade { red: 8, green: 3, blue: 1 } }]

test "it names the piece that helps most, and not the first that helps" {
  pieces = [square(:frosted, 0), square(:brown, 0), square(:blue, 0)]
  expect best_removal(pieces, sea) == Advice { index: 1, mismatch_after: 3 }
}

test "a wrong piece stays if bare daylight would be worse" {
  // Green is 6 away from blue, and daylight is 12 away.
  expect best_removal([square(:green, 0)], sea) is none
}

test "a piece that covers no spot isn't named, since removing it changes nothing" {
  expect best_removal([square(:brown, 200)], sea) is none
}

test "of two pieces that help equally, it names the first" {
  expect best_removal([square(:blue, 0), square(:blue, 9)], sea)
    == Advice { index: 0, mismatch_after: 0 }
}

expect best_removal([], sea) is none
expect best_removal([square(:blue, 0)], []) is none
