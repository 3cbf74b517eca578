// The rules of a round, as the claims state them. They're written out here apart from the code that
// runs a round, and call none of its helpers, so that one slip can't change both. All that they
// share with it is the geometry of a Spot, the rings' speeds and the constants.
import ./carousel { Fixture, Tick }
import ./round { Round, animal_reach }
import ./spot { Spot }
import ./walker { Walker }

// A fixture has been carried round by its own ring, once for every tick so far.
pub spec fn whereabouts(fixture: Fixture, round: Round, tick: Tick) -> Spot {
  fixture.home.turned(round.carousel.speed(fixture.ring) * tick)
}

// Someone arrives at an animal by having it in reach, either while they stand at the end of their
// line or as the music stops.
pub spec fn is_arriving(walker: Walker, mount: Fixture, round: Round, tick: Tick) -> Bool {
  walker.spot.distance_to(whereabouts(mount, round, tick)) <= animal_reach
    and (tick == round.music or (walker.is_at_tip and walker.daze == 0))
}

pub spec fn is_riding(walker: Walker, animal: Int) -> Bool {
  walker.seat is some(seat) and seat.animal == animal
}

pub spec fn has_rider(walkers: [Walker], animal: Int) -> Bool {
  any walker in walkers { is_riding(walker, animal) }
}

// These are the rules of seating, for one tick that leads from `before` to `after`.
pub spec fn is_seated_fairly(before: [Walker], after: [Walker], round: Round, tick: Tick) -> Bool {
  after.size == before.size
    and every i in 0..after.size { is_fair_to(i, before, after, round, tick) }
}

pub spec fn is_fair_to(
  i: Int,
  before: [Walker],
  after: [Walker],
  round: Round,
  tick: Tick,
) -> Bool {
  match (before[i].seat, after[i].seat) {
    // A rider is never unseated, so a later arrival gets nothing.
    (some(seat), _) => after[i].seat == seat
    // A seat is only given to someone who has arrived at it.
    (none, some(seat)) => seat.since == tick
      and seat.animal < round.rivals.size
      and is_arriving(after[i], round.rivals[seat.animal].mount, round, tick)
    // Nobody is left standing at an empty animal. Ties go to the player, who's only left standing
    // at one that was taken at an earlier tick.
    (none, none) => every animal, rival in round.rivals {
      if is_arriving(after[i], rival.mount, round, tick) {
        if i == 0 { has_rider(before, animal) } else { has_rider(after, animal) }
      }
    }
  }
}
