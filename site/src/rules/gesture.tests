const landed = Touch.tap(Point { x: 100.0, y: 100.0 })

test "a tap may slip 12 px in any direction, and no more" {
  (x, y, is_tap) = each(
    (112.0, 100.0, true),
    (100.0, 88.0, true),
    (92.0, 108.0, true),
    (87.5, 100.0, false),
    (100.0, 112.5, false),
    (109.0, 109.0, false),
  )
  expect landed.moved_to(Point { x, y }) == if is_tap { landed } else { :drag }
}

test "a drag or a pinch stays one, wherever a finger goes" (point: Point) {
  touch = each(Touch.drag, Touch.pinch)
  expect touch.moved_to(point) == touch
}

test "a lane begins to shift at 4 px to either side" {
  side = each(-1.0, 1.0)
  expect begins_a_shift(4.0 * side) and not begins_a_shift(3.5 * side)
}
