import ../rules/samples { at }

const fastest = Carousel { inner: 320, middle: -190, outer: 115 }

// Where a spot belongs in a picture at any instant, worked out without the page's own geometry.
fn true_place(spot: Spot, turn: F64) -> Point {
  angle = ((F64(spot.angle) + turn) / 100.0).to_radians()
  Point { x: F64(spot.radius) * angle.cos(), y: F64(spot.radius) * angle.sin() }
}

fn instant(tick: Tick, part: u8) -> F64 { min(F64(tick) + F64(part) / 256.0, F64(longest_tune)) }

test "between two ticks, a walker is part of the way along the step" {
  track = Track { spots: [at(9000, 0), at(8900, 0), at(8800, 0)], walked: 2 }
  (time, x) = each((0.0, 9000.0), (0.25, 8975.0), (1.0, 8900.0), (1.9, 8810.0), (2.0, 8800.0))
  shown = Camera { carousel: fastest, viewpoint: :above, time }.walker(track)
  expect (shown - Point { x }).length() < 0.001
}

// A straight blend cuts the corner of a turn a little. A pixel is about 30 mm.
test "at any instant, the two pictures agree about a walker to within 6 mm" (
  ring: Ring,
  tick: Tick,
  part: u8,
) {
  // This walker hurries round the fence, where a turn moves them the farthest.
  pace = each(59, -59)
  spots = List.filled_by(longest_tune + 1, step => at(9600, 0).turned(pace * step))
  track = Track { spots, walked: longest_tune }
  time = instant(tick, part)
  from_above = Camera { carousel: fastest, viewpoint: :above, time }.walker(track)
  from_ring = Camera { carousel: fastest, viewpoint: :riding(ring), time }.walker(track)
  turn = F64(fastest.speed(ring)) * time
  expect (from_above - true_place(at(9600, 0), F64(pace) * time)).length() < 0.2
  expect (from_ring - true_place(at(9600, 0), F64(pace) * time - turn)).length() < 5.8
}

test "at any instant, a fixture turns with its ring, and stands still to that ring's rider" (
  ring: Ring,
  tick: Tick,
  part: u8,
) {
  fixture = Fixture { ring, home: at(ring.lane, 40) }
  time = instant(tick, part)
  turn = F64(fastest.speed(ring)) * time
  above = Camera { carousel: fastest, viewpoint: :above, time }
  riding = Camera { ..above, viewpoint: :riding(ring) }
  expect (above.fixture(fixture) - true_place(fixture.home, turn)).length() < 2.0
  expect (riding.fixture(fixture) - true_place(fixture.home, 0.0)).length() < 0.001

  // The boards go with what's bolted to them, and to a rider it's the ground that turns.
  expect (brush.polar(1000.0, above.ring_angle(ring)) - true_place(east, turn)).length() < 0.1
  expect (brush.polar(1000.0, riding.ground_angle()) - true_place(east, -turn)).length() < 0.1
  expect riding.ring_angle(ring) == 0.0 and above.ground_angle() == 0.0
}
