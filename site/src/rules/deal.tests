import crc
import ./samples { Move, drawn, duel, on_outer, walk_in }

// Any of the rivals may be the ones who are left.
fn survivors(seed: Int, level: Level) -> List<Character> {
  var rng = random.new(seed)
  rng.sample(Character.all, Character.all.size - level)
}

test "every round has a perfect dash, and can't be won by standing still" (
  seed: u32,
  level: Level,
) {
  set_time_limit(120s)
  Deal { round, perfect_dash } = deal(seed, level, survivors(seed, level))
  ride = Ride(round, perfect_dash)
  expect round.rivals.size == 5 - level and perfect_dash.start() == round.start
  expect ride.player_seat() is not none and ride.bumps() == []
  expect ride.grabs(round).count(grab => grab is not none) == 3

  idle = Ride(round, Route(round.start))
  expect idle.player_seat() is none and idle.bumps() == []
  for i, rival in round.rivals {
    expect idle.last().walkers[i + 1].seat?.since == rival.route.ticks()
  }
}

test "a seed always deals the same round, and another seed deals another" {
  expect deal(7, 0, Character.all) == deal(7, 0, Character.all)
  expect deal(7, 0, Character.all) != deal(8, 0, Character.all)
}

test "one more ring grips in each round after the first, from the inside out" {
  gripping = [0, 1, 2, 3, 4].map(level => {
    deal(7, level, survivors(7, level)).round.carousel.gripping.map(ring => ring.title).join(" ")
  })

  expect gripping == ["", "Inner", "Inner Middle", "Inner Middle Outer", "Inner Middle Outer"]
}

// People send each other links, so a change that deals a carousel differently has to be meant.
test "carousel 12 is dealt as it always has been" {
  first = deal(12, 0, Character.all).round
  expect first.carousel == Carousel { inner: -190, middle: 117, outer: -61 }
  expect first.rivals.map(rival => rival.route.ticks()) == [131, 137, 154, 175, 186]
  expect first.poles.last()?.home == Spot { radius: 7742, angle: 2141 }

  last = deal(12, 4, [:bruno]).round
  expect last.carousel == Carousel { inner: 290, middle: -190, outer: 104, gripping: Ring.all }
  expect last.music == 210
  expect last.poles.last()?.home == Spot { radius: 7405, angle: 30_104 }
}

test "whatever the player draws, every animal ends up with exactly one rider" (
  seed: u32,
  level: Level,
  moves: List<Move>,
) {
  set_time_limit(120s)
  round = deal(seed, level, survivors(seed, level)).round
  ride = Ride(round, drawn(round, moves))
  for animal in 0..round.rivals.size {
    expect ride.last().walkers.count(walker => walker.seat?.animal == animal) == 1
  }
}

test "a wait at the end of any line changes nothing, since the player would stand there anyway" (
  seed: u32,
  level: Level,
  moves: List<Move>,
  wait: u8,
) {
  set_time_limit(120s)
  round = deal(seed, level, survivors(seed, level)).round
  var route = drawn(round, moves)
  plain = Ride(round, route)
  route.wait(wait, round.carousel, round.music)
  waited = Ride(round, route)
  expect waited.bumps() == plain.bumps() and waited.grabs(round) == plain.grabs(round)
  for i, walker in plain.last().walkers {
    expect waited.last().walkers[i].seat == walker.seat
    expect waited.trail(i) == plain.trail(i)
  }
}

test "a run isn't clear if a pole, the music or another animal could keep a rival from theirs" {
  zita = duel(60).rivals[0]
  expect is_run_clear(duel(60), 0)
  expect not is_run_clear(Round { ..duel(60), poles: [on_outer(1)] }, 0)
  expect not is_run_clear(Round { ..duel(60), music: 89 }, 0)
  expect not is_run_clear(Round { ..duel(60), rivals: [Rival { ..zita, mount: on_outer(8) }] }, 0)
  expect not is_run_clear(
    Round { ..duel(60), rivals: [Rival { ..zita, mount: on_outer(7) }, zita] },
    1,
  )
}

test "a run isn't clear if it ends in a wait, since the rival would sit before they're due" {
  var round = duel(60)
  round.rivals[0].route.wait(1, round.carousel, round.music)
  expect not is_run_clear(round, 0)
}

test "a dash isn't perfect if it's late, hits a pole or misses a brass ring" {
  round = Round { ..duel(60), brass: [on_outer(25)] }
  sound = Deal { round, perfect_dash: walk_in(60, 20) }
  expect sound.is_sound()
  expect not Deal { round: duel(60), perfect_dash: walk_in(60, 100) }.is_sound()
  expect not Deal { ..sound, round: Round { ..round, poles: [on_outer(35)] } }.is_sound()
  expect not Deal { ..sound, round: Round { ..round, brass: [on_outer(60)] } }.is_sound()
}

// A checksum of all that's laid out in the first few carousels, at every level.
fn fingerprint(carousels: Int) -> u32 {
  var sum: u32 = 0
  for seed in 1..=carousels {
    for level in 0..=4 {
      Deal { round, perfect_dash } = deal(seed, level, survivors(seed, level))
      fixtures = round.rivals.map(rival => rival.mount) + round.poles + round.brass
      lines = round.rivals.flat_map(rival => rival.route.spots) + perfect_dash.spots
      places = (fixtures.map(it => it.home) + lines).map(spot => "{spot.radius},{spot.angle}")
      speeds = Ring.all.map(ring => "{round.carousel.speed(ring)}")
      sum = crc.crc32(sum, (speeds + places + ["{round.music}"]).join(" "))
    }
  }

  sum
}

test "the first twenty carousels are dealt as they always have been" {
  expect fingerprint(20) == 2_255_736_806
}
