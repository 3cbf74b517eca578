import ../rules/samples { at, gripping }

test "the dashes from above stop after one lap, not counting any time on the floor" {
  (floored, last) = each((0, 120), (21, 141))
  spots = List.filled_by(201, tick => gripping.carry(at(2900, 0), ticks: max(tick - floored, 0)))
  camera = Camera { carousel: gripping, viewpoint: :above, time: 0.0 }
  expect end_of_lap(camera, Track { spots, walked: 0 }, 200) == last
  expect end_of_lap(camera, Track { spots, walked: 0 }, 100) == 100
}
