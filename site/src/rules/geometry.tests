import ../testing/samples { outline_of }

expect turned(23, 2) == 1
expect turned(0, -1) == 23
expect Point { x: 4, y: 5 }.is_within(5, of: Point { x: 1, y: 1 })
expect not Point { x: 4, y: 4 }.is_within(5)

test "an arm that points right points down after a quarter turn" {
  arm = outline_of([(-5, -5), (100, -5), (100, 5), (-5, 5)])
  expect arm.encloses(Point { x: 90 }, 0) and not arm.encloses(Point { y: 90 }, 0)
  expect arm.encloses(Point { x: 60, y: 60 }, 3) and not arm.encloses(Point { x: 75, y: 75 }, 3)
  expect arm.encloses(Point { y: 90 }, 6) and not arm.encloses(Point { y: -90 }, 6)
}

test "a notch is outside, even level with a corner" {
  notched = outline_of([(-20, -20), (0, 0), (20, -20), (20, 20), (-20, 20)])
  expect not notched.encloses(Point { y: -10 }, 0)
  expect notched.encloses(Point { x: -10 }, 0) and not notched.encloses(Point { x: -30 }, 0)
  expect notched.area() == 1200
}
