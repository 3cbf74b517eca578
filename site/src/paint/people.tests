import ../rules/samples { at, gripping }

test "feet swing on a stride, and not on an arc or on the floor" {
  track = Track { spots: [at(7400, 0), at(7300, 0), at(7300, 1), at(7300, 1)], walked: 3 }
  (time, swings) = each((0.5, true), (1.5, false), (2.5, false))
  expect (swing(Camera { carousel: gripping, viewpoint: :above, time }, track) != 0.0) == swings
}
