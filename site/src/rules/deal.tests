import ./spot { Angle }

// Any of the rivals may be the ones who are left.
fn survivors(seed: Int, level: Level) -> List<Character> {
  var rng = random.new(seed)
  rng.sample(Character.all, Character.all.size - level)
}

test "every round has a perfect dash, and can't be won by standing still" (
  seed: u32,
  level: Level,
) {
  set_time_limit(120s)
  Deal { round, perfect_dash } = deal(seed, level, survivors(seed, level))
  ride = Ride(round, perfect_dash)
  expect round.rivals.size == 5 - level and perfect_dash.start() == round.start
  expect ride.player_seat() is not none and ride.bumps() == []
  expect ride.grabs(round).count(grab => grab is not none) == 3

  idle = Ride(round, Route(round.start))
  expect idle.player_seat() is none and idle.bumps() == []
  for i, rival in round.rivals {
    expect idle.last().walkers[i + 1].seat?.since == rival.route.ticks()
  }
}

test "a seed always deals the same round, and another seed deals another" {
  expect deal(7, 0, Character.all) == deal(7, 0, Character.all)
  expect deal(7, 0, Character.all) != deal(8, 0, Character.all)
}

test "whatever the player draws, every animal ends up with exactly one rider" (
  seed: u32,
  level: Level,
  corners: List<(Ring, Angle)>,
) {
  set_time_limit(120s)
  round = deal(seed, level, survivors(seed, level)).round
  var route = Route(round.start)
  for (ring, angle) in corners[..min(corners.size, 2)] {
    route.head_for(Spot { radius: ring.lane, angle }.turned(round.start.angle), round.music)
  }

  ride = Ride(round, route)
  for animal in 0..round.rivals.size {
    expect ride.last().walkers.count(walker => walker.rides(animal)) == 1
  }
}
