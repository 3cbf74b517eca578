// The rules of a round, as the claims state them. They're written out here apart from the code that
// runs a round, and call none of its helpers, so that one slip can't change both. All that they
// share with it is the geometry of a Spot, the rings' speeds and the constants.
import ./carousel { Carousel, Fixture, Ring, Tick }
import ./crowd { Crowd }
import ./ride { Miss }
import ./round { Round, animal_reach, brass_reach, pole_reach }
import ./route { Route }
import ./spot { Spot }
import ./walker { Walker, daze_ticks }

// Every ring turns, and no two are as fast as each other, whichever way they go.
pub spec fn turns_at_different_rates(carousel: Carousel) -> Bool {
  every ring: Ring {
    carousel.speed(ring) != 0 and every other: Ring {
      other == ring or carousel.speed(other).abs() != carousel.speed(ring).abs()
    }
  }
}

pub spec fn grips_as_in_round(number: Int, carousel: Carousel) -> Bool {
  carousel.gripping.has(:inner) == (number >= 2)
    and carousel.gripping.has(:middle) == (number >= 3)
    and carousel.gripping.has(:outer) == (number >= 4)
}

// A place on a border belongs to the ring inside it. The boardwalk is no ring's.
pub spec fn is_on(ring: Ring, spot: Spot) -> Bool {
  match ring {
    :inner => 1800 <= spot.radius <= 4000
    :middle => 4000 < spot.radius <= 6200
    :outer => 6200 < spot.radius <= 8400
  }
}

// Someone who stands on a gripping ring turns with it, and anyone else who stands stays put.
pub spec fn after_standing(spot: Spot, carousel: Carousel, ticks: Tick) -> Spot {
  match Ring.all.first_where(ring => is_on(ring, spot) and carousel.gripping.has(ring)) {
    some(ring) => spot.turned(carousel.speed(ring) * ticks)
    none => spot
  }
}

// Each of a line's waits goes just where standing on this carousel would.
pub spec fn is_drawn_for(line: Route, carousel: Carousel) -> Bool {
  every step in 1..line.spots.size {
    if line.waits[step] {
      line.spots[step] == after_standing(line.spots[step - 1], carousel, 1)
    }
  }
}

// Where a line puts someone whom nothing holds up.
pub spec fn as_drawn(line: Route, carousel: Carousel, tick: Tick) -> Spot {
  last = line.spots.size - 1
  if tick <= last {
    line.spots[tick]
  } else {
    after_standing(line.spots[last], carousel, tick - last)
  }
}

pub spec fn has_no_wait(line: Route) -> Bool {
  every step in 1..line.spots.size { not line.waits[step] }
}

pub spec fn has_only_waits_after(steps: Int, line: Route) -> Bool {
  every step in steps + 1..line.spots.size { line.waits[step] }
}

// A fixture has been carried round by its own ring, once for every tick so far.
pub spec fn whereabouts(fixture: Fixture, round: Round, tick: Tick) -> Spot {
  fixture.home.turned(round.carousel.speed(fixture.ring) * tick)
}

pub spec fn touches_pole(spot: Spot, round: Round, tick: Tick) -> Bool {
  any pole in round.poles {
    spot.distance_to(whereabouts(pole, round, tick)) <= pole_reach
  }
}

// Walker 0 is the player, whose line is `route`, and the rivals follow in the round's order.
pub spec fn line_of(i: Int, route: Route, round: Round) -> Route {
  if i == 0 { route } else { round.rivals[i - 1].route }
}

// Everyone begins on their feet at their own start, and nobody has a seat.
pub spec fn is_lined_up(walkers: [Walker], round: Round) -> Bool {
  walkers.size == round.rivals.size + 1 and every i, walker in walkers {
    walker.spot == (if i == 0 { round.start } else { round.rivals[i - 1].route.spots[0] })
      and walker.steps == 0
      and not walker.is_at_tip
      and walker.daze == 0
      and walker.seat is none
  }
}

// One tick on foot. Someone who's on the floor stays there. Anyone else takes the next step of
// their line, or stands if it has none, and is floored exactly if a pole is there at this tick.
// They're at its tip once every later step is a wait.
pub spec fn is_walked(
  before: Walker,
  after: Walker,
  line: Route,
  round: Round,
  tick: Tick,
) -> Bool {
  if before.daze > 0 {
    after.daze == before.daze - 1
      and after.steps == before.steps
      and after.spot == before.spot
      and after.is_at_tip == before.is_at_tip
  } else {
    has_step = before.steps + 1 < line.spots.size
    stood = after_standing(before.spot, round.carousel, 1)
    after.steps == (if has_step { before.steps + 1 } else { line.spots.size - 1 })
      and after.spot == (if has_step { line.spots[after.steps] } else { stood })
      and after.is_at_tip == has_only_waits_after(after.steps, line)
      and after.daze == (if touches_pole(after.spot, round, tick) { daze_ticks } else { 0 })
  }
}

// One tick for everyone. A rider is wherever their animal is, and the rest walk their own lines.
pub spec fn is_moved(
  before: [Walker],
  after: [Walker],
  route: Route,
  round: Round,
  tick: Tick,
) -> Bool {
  after.size == before.size and after.size == round.rivals.size + 1 and every i in 0..after.size {
    match before[i].seat {
      some(seat) => seat.animal < round.rivals.size
        and after[i].spot == whereabouts(round.rivals[seat.animal].mount, round, tick)
        and after[i].daze == before[i].daze
      none => is_walked(before[i], after[i], line_of(i, route, round), round, tick)
    }
  }
}

// Someone arrives at an animal by having it in reach, either while they stand at the end of their
// line or as the music stops.
pub spec fn is_arriving(walker: Walker, mount: Fixture, round: Round, tick: Tick) -> Bool {
  walker.spot.distance_to(whereabouts(mount, round, tick)) <= animal_reach
    and (tick == round.music or (walker.is_at_tip and walker.daze == 0))
}

pub spec fn is_riding(walker: Walker, animal: Int) -> Bool {
  walker.seat is some(seat) and seat.animal == animal
}

pub spec fn has_rider(walkers: [Walker], animal: Int) -> Bool {
  any walker in walkers { is_riding(walker, animal) }
}

// These are the rules of seating, for one tick that leads from `before` to `after`.
pub spec fn is_seated_fairly(before: [Walker], after: [Walker], round: Round, tick: Tick) -> Bool {
  after.size == before.size
    and every i in 0..after.size { is_fair_to(i, before, after, round, tick) }
}

pub spec fn is_fair_to(
  i: Int,
  before: [Walker],
  after: [Walker],
  round: Round,
  tick: Tick,
) -> Bool {
  match (before[i].seat, after[i].seat) {
    // A rider is never unseated, so a later arrival gets nothing.
    (some(seat), _) => after[i].seat == seat
    // A seat is only given to someone who has arrived at it.
    (none, some(seat)) => seat.since == tick
      and seat.animal < round.rivals.size
      and is_arriving(after[i], round.rivals[seat.animal].mount, round, tick)
    // Nobody is left standing at an empty animal. Ties go to the player, who's only left standing
    // at one that was taken at an earlier tick.
    (none, none) => every animal, rival in round.rivals {
      if is_arriving(after[i], rival.mount, round, tick) {
        if i == 0 { has_rider(before, animal) } else { has_rider(after, animal) }
      }
    }
  }
}

// A whole round, with a crowd for each tick from 0 until the music stops.
pub spec fn is_played(crowds: [Crowd], route: Route, round: Round) -> Bool {
  crowds.size == round.music + 1
    and is_lined_up(crowds[0].walkers, round)
    and every tick in 1..=round.music {
      is_moved(crowds[tick - 1].walkers, crowds[tick].walkers, route, round, tick)
        and is_seated_fairly(crowds[tick - 1].walkers, crowds[tick].walkers, round, tick)
    }
}

// A walker has just been hit if they have all of their time on the floor still to come.
pub spec fn is_hit(crowds: [Crowd], walker: Int, tick: Int) -> Bool {
  0 <= tick < crowds.size and crowds[tick].walkers.get(walker)?.daze == daze_ticks
}

// A brass ring is grabbed at the first tick at which it's in the player's reach, if there is one.
pub spec fn is_first_touch(grab: Tick?, brass: Fixture, crowds: [Crowd], round: Round) -> Bool {
  match grab {
    some(at) => at < crowds.size
      and touches_brass(crowds[at], brass, round, at)
      and every tick in 0..at { not touches_brass(crowds[tick], brass, round, tick) }
    none => every tick, crowd in crowds { not touches_brass(crowd, brass, round, tick) }
  }
}

spec fn touches_brass(crowd: Crowd, brass: Fixture, round: Round, tick: Tick) -> Bool {
  crowd.walkers[0].spot.distance_to(whereabouts(brass, round, tick)) <= brass_reach
}

// At this tick the player is on their feet with nowhere left to walk, on the ring of an animal that
// nobody has sat on before now.
pub spec fn is_chance(animal: Int, tick: Tick, crowds: [Crowd], round: Round) -> Bool {
  player = crowds[tick].walkers[0]
  player.is_at_tip
    and player.daze == 0
    and is_on(round.rivals[animal].mount.ring, player.spot)
    and not has_rider(crowds[tick - 1].walkers, animal)
}

// How far out of the player's reach an animal is.
pub spec fn gap_to(animal: Int, tick: Tick, crowds: [Crowd], round: Round) -> Int {
  place = whereabouts(round.rivals[animal].mount, round, tick)
  crowds[tick].walkers[0].spot.distance_to(place) - animal_reach
}

// The least gap at any of the player's chances at an animal before `end`, if they have any.
pub spec fn is_least_gap(
  least: Int?,
  animal: Int,
  end: Int,
  crowds: [Crowd],
  round: Round,
) -> Bool {
  match least {
    none => every tick in 1..end { not is_chance(animal, tick, crowds, round) }
    some(gap) => (any tick in 1..end {
      is_chance(animal, tick, crowds, round) and gap_to(animal, tick, crowds, round) == gap
    })
      and every tick in 1..end {
        if is_chance(animal, tick, crowds, round) { gap <= gap_to(animal, tick, crowds, round) }
      }
  }
}

// A miss is the nearest of all the chances, if there's any. Of equals, it's the first listed.
pub spec fn is_nearest_miss(found: Miss?, crowds: [Crowd], round: Round) -> Bool {
  match found {
    none => every animal in 0..round.rivals.size {
      every tick in 1..crowds.size { not is_chance(animal, tick, crowds, round) }
    }
    some(miss) => miss.animal < round.rivals.size
      and (any tick in 1..crowds.size {
        is_chance(miss.animal, tick, crowds, round)
          and gap_to(miss.animal, tick, crowds, round) == miss.gap
      })
      and every animal in 0..round.rivals.size {
        every tick in 1..crowds.size {
          if is_chance(animal, tick, crowds, round) {
            gap = gap_to(animal, tick, crowds, round)
            miss.gap < gap or (miss.gap == gap and miss.animal <= animal)
          }
        }
      }
  }
}

// Nothing can keep this rival from their animal. Their line misses every pole, and ends before the
// music does, on a stride that leaves their own animal in reach and no other.
pub spec fn has_clear_run(rival: Int, round: Round) -> Bool {
  line = round.rivals[rival].route.spots
  due = line.size - 1
  1 <= due <= round.music
    and not round.rivals[rival].route.waits[due]
    and (every tick in 1..=due { not touches_pole(line[tick], round, tick) })
    and every animal, other in round.rivals {
      (line[due].distance_to(whereabouts(other.mount, round, due)) <= animal_reach)
        == (animal == rival)
    }
}

pub spec fn is_well_laid(round: Round) -> Bool {
  every rival in 0..round.rivals.size { has_clear_run(rival, round) }
}

// A rival's line as it's dealt. It starts on the boardwalk, where nothing grips, and has no wait.
pub spec fn is_dealt_line(line: Route) -> Bool { line.spots[0].radius > 8400 and has_no_wait(line) }

// A line stays at its start for 0.2s, which is six ticks.
pub spec fn gives_head_start(line: Route) -> Bool {
  line.spots.size > 7 and every step in 0..=6 { line.spots[step] == line.spots[0] }
}

// A rival's line on a retry starts where their first did, and has them due at least 0.2s later.
// If it's no later than that, they set off at the seventh tick.
pub spec fn is_late_line(first: Route, line: Route, carousel: Carousel) -> Bool {
  line.spots[0] == first.spots[0]
    and line.spots.size >= first.spots.size + 6
    and gives_head_start(line)
    and (line.spots.size > first.spots.size + 6 or not line.waits[7])
    and is_drawn_for(line, carousel)
}

// Nothing differs but the rivals' lines, and the music, which is no shorter.
pub spec fn is_same_fairground(first: Round, round: Round) -> Bool {
  round.carousel == first.carousel
    and round.start == first.start
    and round.poles == first.poles
    and round.brass == first.brass
    and round.music >= first.music
    and round.rivals.size == first.rivals.size
    and every i, rival in round.rivals {
      rival.character == first.rivals[i].character and rival.mount == first.rivals[i].mount
    }
}

pub spec fn is_retry_of(first: Round, round: Round) -> Bool {
  is_same_fairground(first, round) and every i, rival in round.rivals {
    is_late_line(first.rivals[i].route, rival.route, round.carousel)
  }
}
