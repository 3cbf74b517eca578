expect Spot { radius: 3000, angle: 0 }.distance_to(Spot { radius: 4000, angle: 9000 }) == 5000
expect Spot { radius: 3000, angle: 0 }.distance_to(Spot { radius: 4000, angle: 18_000 }) == 7000
expect Spot { radius: 2000, angle: 33_000 }.distance_to(Spot { radius: 2000, angle: 3000 }) == 2000
expect Spot { radius: 5, angle: 100 }.turned(-300) == Spot { radius: 5, angle: 35_800 }
expect Point { x: 0.0, y: -700.0 }.spot() == Spot { radius: 700, angle: 27_000 }

test "a distance agrees with Pythagoras" (a: Spot, b: Spot) {
  expect F64(a.distance_to(b)).is_near((a.point() - b.point()).length(), 0.51)
}

test "a spot survives being turned into a point" (spot: Spot) {
  expect spot.point().spot().distance_to(spot) == 0
}
