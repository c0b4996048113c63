import ../testing/samples { square }

test "shades add up where pieces overlap, and thick glass absorbs double" {
  pieces = [square(:blue, 0), square(:brown, 60, thickness: :thick)]
  expect shade_at(pieces, Point { x: -20 }) == Shade { red: 8, green: 3, blue: 1 }
  expect shade_at(pieces, Point { x: 30 }) == Shade { red: 12, green: 13, blue: 23 }
  expect shade_at(pieces, Point { x: 200 }) == Shade {}
}

test "glass on the table absorbs nothing" {
  expect shade_at([Piece { ..square(:green, 0), pose: Pose {} }], Point {}) == Shade {}
}

test "the mismatch counts too much and too little alike" {
  blue = Shade { red: 8, green: 3, blue: 1 }
  spots = [
    Spot { name: "Covered", at: Point {}, wanted: blue },
    Spot { name: "Bare", at: Point { x: 200 }, wanted: blue },
  ]

  expect mismatch([square(:green, 0)], spots) == (1 + 1 + 4) + (8 + 3 + 1)
  expect mismatch([], []) == 0
}
