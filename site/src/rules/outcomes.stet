// What follows over a whole round from the rulebook's rules for each tick.
import ./carousel { Ring, Tick }
import ./crowd { Crowd }
import ./round { Round, animal_reach }
import ./route { Route }
import ./rulebook {
  as_drawn, gap_to, gives_head_start, has_clear_run, has_only_waits_after, has_rider, is_arriving,
  is_chance, is_drawn_for, is_fair_to, is_on, line_of, is_played, is_riding, is_walked,
  is_well_laid, touches_pole, whereabouts,
}
import ./walker { Walker, daze_ticks }

// A line can be trusted. Until they meet a pole or sit down, the player is just where the line that
// they drew says that they'll be.
pub proof fn line_is_kept_to(crowds: [Crowd], route: Route, round: Round, tick: Tick) {
  require is_played(crowds, route, round), 1 <= tick <= round.music
  require route.spots.size > 1 or route.spots[0] == round.start
  require every earlier in 1..tick {
    not touches_pole(as_drawn(route, round.carousel, earlier), round, earlier)
      and crowds[earlier].walkers[0].seat is none
  }

  spec player = crowds[tick].walkers[0]
  claim player.steps == min(tick, route.spots.size - 1)
  claim player.spot == as_drawn(route, round.carousel, tick)
  claim (player.daze > 0) == touches_pole(player.spot, round, tick)

  if tick > 1 { line_is_kept_to(crowds, route, round, tick - 1) }
}

// Whoever stands on a gripping ring keeps to the same spot of that ring, and nobody else on foot is
// ever carried. This is worded by what that ring's rider sees, so that it checks `after_standing`.
pub proof fn only_standing_is_carried(
  crowds: [Crowd],
  route: Route,
  round: Round,
  i: Int,
  tick: Tick,
) {
  require is_played(crowds, route, round), 0 <= i <= round.rivals.size, 1 <= tick <= round.music
  require is_drawn_for(line_of(i, route, round), round.carousel), route.spots[0] == round.start
  require crowds[tick - 1].walkers[i].seat is none

  spec carousel = round.carousel
  spec line = line_of(i, route, round)
  spec before = crowds[tick - 1].walkers[i]
  spec spot = crowds[tick].walkers[i].spot
  spec has_stride = before.steps + 1 < line.spots.size and not line.waits[before.steps + 1]
  claim every ring: Ring {
    if before.daze == 0
        and not has_stride
        and carousel.gripping.has(ring)
        and is_on(ring, before.spot) {
      carousel.seen_from(:riding(ring), spot, tick)
        == carousel.seen_from(:riding(ring), before.spot, tick - 1)
    }
  }

  // Anyone who's on the floor stays put, and so does anyone who stands where nothing grips.
  spec is_gripped = any ring: Ring { carousel.gripping.has(ring) and is_on(ring, before.spot) }
  claim if before.daze > 0 or not (has_stride or is_gripped) { spot == before.spot }

  // A stride goes from and to just where it was drawn, however late it is.
  claim if before.daze == 0 and has_stride {
    before.spot == line.spots[before.steps] and spot == line.spots[before.steps + 1]
  }

  is_on_their_line(crowds, route, round, i, tick - 1)
  prove is_walked(before, crowds[tick].walkers[i], line, round, tick)
}

proof fn is_on_their_line(crowds: [Crowd], route: Route, round: Round, i: Int, tick: Tick) {
  require is_played(crowds, route, round), 0 <= i <= round.rivals.size, tick <= round.music
  require route.spots[0] == round.start

  spec line = line_of(i, route, round)
  spec walker = crowds[tick].walkers[i]
  claim if walker.seat is none and walker.steps + 1 < line.spots.size {
    walker.spot == line.spots[walker.steps]
  }

  if tick > 0 { is_on_their_line(crowds, route, round, i, tick - 1) }
}

// Nobody, even in the saddle or on the floor, is ever hit by a pole that's somewhere else.
pub proof fn no_bump_without_a_pole(
  crowds: [Crowd],
  route: Route,
  round: Round,
  i: Int,
  tick: Tick,
) {
  require is_played(crowds, route, round), 0 <= i <= round.rivals.size, tick <= round.music

  spec walker = crowds[tick].walkers[i]
  claim walker.daze <= daze_ticks
  claim if walker.daze == daze_ticks { touches_pole(walker.spot, round, tick) }
  claim if walker.seat is not none and tick < round.music { walker.daze == 0 }

  if tick > 0 { no_bump_without_a_pole(crowds, route, round, i, tick - 1) }
}

// Whatever the player draws, each animal has exactly one rider when the music stops.
pub proof fn every_animal_is_ridden(crowds: [Crowd], route: Route, round: Round) {
  require is_played(crowds, route, round), is_well_laid(round)

  claim every animal in 0..round.rivals.size {
    crowds[round.music].walkers.count(walker => is_riding(walker, animal)) == 1
  } by {
    taken_when_due(crowds, route, round, animal, round.music)
  }
}

// So exactly one walker is left standing.
pub proof fn one_is_left_standing(crowds: [Crowd], route: Route, round: Round) {
  require is_played(crowds, route, round), is_well_laid(round)

  spec walkers = crowds[round.music].walkers
  claim walkers.count(walker => walker.seat is none) == 1

  every_animal_is_ridden(crowds, route, round)

  // Every seat is on one of the round's animals, so there are as many riders as animals.
  prove every i in 0..walkers.size {
    has_seat_below(walkers[i], round.rivals.size) or walkers[i].seat is none
  } by {
    // A seat was on one when it was taken, and hasn't changed since.
    seat_is_kept(crowds, route, round, i, round.music)
  }

  riders_add_up(walkers, round.rivals.size)
}

// A seat dates from the tick at which its rider arrived, and they've held it ever since.
pub proof fn seat_is_kept(crowds: [Crowd], route: Route, round: Round, i: Int, until: Tick) {
  require is_played(crowds, route, round), 0 <= i <= round.rivals.size, until <= round.music

  claim match crowds[until].walkers[i].seat {
    none => every tick in 0..=until { crowds[tick].walkers[i].seat is none }
    some(seat) => seat.animal < round.rivals.size
      and 1 <= seat.since <= until
      and is_arriving(
        crowds[seat.since].walkers[i],
        round.rivals[seat.animal].mount,
        round,
        seat.since,
      )
      and (every tick in 0..seat.since { crowds[tick].walkers[i].seat is none })
      and (every tick in seat.since..=until { crowds[tick].walkers[i].seat == seat })
  }

  if until > 0 { seat_is_kept(crowds, route, round, i, until - 1) }
}

// Nobody loses an animal to a later arrival, and the player doesn't lose one to a tie.
pub proof fn earliest_arrival_wins(
  crowds: [Crowd],
  route: Route,
  round: Round,
  loser: Int,
  rider: Int,
  tick: Tick,
) {
  require is_played(crowds, route, round), 1 <= tick <= round.music
  require 0 <= loser <= round.rivals.size, 0 <= rider <= round.rivals.size

  spec standing = crowds[tick].walkers[loser]
  claim if crowds[round.music].walkers[rider].seat is some(seat)
      and standing.seat is none
      and seat.animal < round.rivals.size
      and is_arriving(standing, round.rivals[seat.animal].mount, round, tick) {
    if loser == 0 { seat.since < tick } else { seat.since <= tick }
  }

  prove is_fair_to(loser, crowds[tick - 1].walkers, crowds[tick].walkers, round, tick)
  spec taken_by: Tick = if loser == 0 { tick - 1 } else { tick }
  prove every i, walker in crowds[taken_by].walkers {
    if walker.seat is some(seat) {
      seat.since <= taken_by and crowds[round.music].walkers[i].seat == seat
    }
  } by {
    seat_is_kept(crowds, route, round, i, round.music)
  }
}

// An empty animal never passes a player who's on their feet and has nowhere left to walk. This is
// worded by what's left of their line, and not by `is_arriving`, so that it checks that rule too.
pub proof fn no_empty_animal_passes_by(
  crowds: [Crowd],
  route: Route,
  round: Round,
  animal: Int,
  tick: Tick,
) {
  require is_played(crowds, route, round), 1 <= tick <= round.music
  require 0 <= animal < round.rivals.size

  spec player = crowds[tick].walkers[0]
  spec place = whereabouts(round.rivals[animal].mount, round, tick)
  claim if player.daze == 0
      and has_only_waits_after(player.steps, route)
      and player.spot.distance_to(place) <= animal_reach
      and not has_rider(crowds[tick - 1].walkers, animal) {
    player.seat is not none
  }

  tip_is_known(crowds, route, round, tick)
}

// On a retry, no rival leaves their start in the first 0.2s, whatever the player does.
pub proof fn rivals_stand_at_first(
  crowds: [Crowd],
  route: Route,
  round: Round,
  rival: Int,
  tick: Tick,
) {
  require is_played(crowds, route, round), is_well_laid(round), 0 <= rival < round.rivals.size
  require gives_head_start(round.rivals[rival].route), tick <= 6

  claim crowds[tick].walkers[rival + 1].spot == round.rivals[rival].route.spots[0]

  if tick > 0 { keeps_time(crowds, route, round, rival, tick - 1) }
}

// A player who ends with no seat never had an empty animal in reach once they'd stopped.
pub proof fn every_chance_is_missed(crowds: [Crowd], route: Route, round: Round) {
  require is_played(crowds, route, round), crowds[round.music].walkers[0].seat is none

  claim every animal in 0..round.rivals.size {
    every tick in 1..=round.music {
      if is_chance(animal, tick, crowds, round) { gap_to(animal, tick, crowds, round) > 0 }
    }
  }

  seat_is_kept(crowds, route, round, 0, round.music)
}

// A player with nowhere left to walk counts as being at their tip, even after a spell on the floor.
proof fn tip_is_known(crowds: [Crowd], route: Route, round: Round, tick: Tick) {
  require is_played(crowds, route, round), 1 <= tick <= round.music

  spec player = crowds[tick].walkers[0]
  claim if player.seat is none and has_only_waits_after(player.steps, route) { player.is_at_tip }

  if tick > 1 { tip_is_known(crowds, route, round, tick - 1) }
}

// An animal has a rider from the tick at which its rival is due, if not before.
proof fn taken_when_due(crowds: [Crowd], route: Route, round: Round, animal: Int, tick: Tick) {
  require is_played(crowds, route, round), 0 <= animal < round.rivals.size
  require has_clear_run(animal, round), round.rivals[animal].route.ticks() <= tick <= round.music

  claim has_rider(crowds[tick].walkers, animal)

  if tick == round.rivals[animal].route.ticks() {
    keeps_time(crowds, route, round, animal, tick - 1)
    prove is_fair_to(animal + 1, crowds[tick - 1].walkers, crowds[tick].walkers, round, tick)
    prove is_arriving(crowds[tick].walkers[animal + 1], round.rivals[animal].mount, round, tick)
  } else {
    taken_when_due(crowds, route, round, animal, tick - 1)
  }
}

// A rival with a clear run takes a step at every tick until they're due.
proof fn keeps_time(crowds: [Crowd], route: Route, round: Round, rival: Int, tick: Tick) {
  require is_played(crowds, route, round), 0 <= rival < round.rivals.size
  require has_clear_run(rival, round), tick < round.rivals[rival].route.ticks()

  spec walker = crowds[tick].walkers[rival + 1]
  claim walker.steps == tick and walker.daze == 0 and walker.seat is none

  if tick > 0 {
    keeps_time(crowds, route, round, rival, tick - 1)
    prove is_fair_to(rival + 1, crowds[tick - 1].walkers, crowds[tick].walkers, round, tick)
  }
}

spec fn has_seat_below(walker: Walker, animals: Int) -> Bool {
  walker.seat is some(seat) and seat.animal < animals
}

proof fn riders_add_up(walkers: [Walker], animals: Size) {
  require every animal in 0..animals { walkers.count(walker => is_riding(walker, animal)) == 1 }

  claim walkers.count(walker => has_seat_below(walker, animals)) == animals

  if animals > 0 {
    riders_add_up(walkers, animals - 1)
    prove walkers.count(walker => has_seat_below(walker, animals))
      == walkers.count(walker => has_seat_below(walker, animals - 1))
        + walkers.count(walker => is_riding(walker, animals - 1))
  }
}
