// Runs a round from the first note to the last.
import ./carousel { Fixture, Tick, longest_tune, ring_under }
import ./crowd { Crowd }
import ./round { Round, animal_reach, brass_reach }
import ./route { Route }
import ./rulebook {
  is_first_touch, is_hit, is_least_gap, is_moved, is_nearest_miss, is_played, is_seated_fairly,
}
import ./spot { Spot }
import ./walker { Seat }

// The player is beside an animal at this tick, which gets them no seat if it's taken.
pub data Arrival { animal: Size, tick: Tick }

// An animal, and how far out of the player's reach it is.
pub data Miss { animal: Size, gap: Int }

// There's a crowd for each tick, from 0 until the music stops.
pub type Ride { pub readonly crowds: List<Crowd> }
  claim 1 <= @crowds.size <= longest_tune + 1

pub fn Ride.new(round: Round, route: Route) -> Ride {
  claim is_played(result.crowds, route, round)

  var crowds: List<Crowd> = [Crowd(round)]
  for tick in 1..=round.music {
    crowds.push(next_crowd(crowds[tick - 1], route, round, tick))
  }

  Ride { crowds }
}

fn next_crowd(before: Crowd, route: Route, round: Round, tick: Tick) -> Crowd {
  proved require before.walkers.size == round.rivals.size + 1

  claim is_moved(before.walkers, result.walkers, route, round, tick)
  claim is_seated_fairly(before.walkers, result.walkers, round, tick)

  var crowd = before
  crowd.move(route, round, tick)
  crowd.take_seats(round, tick)
  crowd
}

pub fn Ride.last(self) -> read Crowd { @crowds[@crowds.size - 1] }

pub fn Ride.player_seat(self) -> Seat? { @last().player().seat }

pub fn Ride.first_arrival(self, round: Round) -> Arrival? {
  for tick, crowd in @crowds {
    for animal, rival in round.rivals {
      if crowd.player().has_arrived(rival.mount, round, tick) { return Arrival { animal, tick } }
    }
  }

  none
}

// The empty animal that comes nearest to a player who has stopped on its ring.
pub fn Ride.nearest_miss(self, round: Round) -> Miss? {
  claim is_nearest_miss(result, @crowds, round)

  var nearest: Miss? = none
  for animal in 0..round.rivals.size {
    gap = @least_gap(animal, round) else continue
    if not (nearest is some(miss) and miss.gap <= gap) { nearest = Miss { animal, gap } }
  }

  nearest
}

fn Ride.least_gap(self, animal: Size, round: Round) -> Int? {
  claim is_least_gap(result, animal, @crowds.size, @crowds, round)

  mount = round.rivals[animal].mount
  var least: Int? = none
  for tick in 1..@crowds.size {
    player = @crowds[tick].player()
    if not player.has_stopped() or ring_under(player.spot) != mount.ring { continue }

    // An animal that's taken at this very tick still counts, since a tie would go to the player.
    if @crowds[tick - 1].is_taken(animal) { continue }
    gap = player.spot.distance_to(round.carousel.place(mount, tick)) - animal_reach
    least = min(gap, least else gap)
  }

  least
}

// Where a walker is at each tick.
pub fn Ride.trail(self, walker: Int) -> List<Spot> {
  @crowds.map(crowd => crowd.walkers[walker].spot)
}

// The ticks at which a pole hits a walker, who's the player unless another is named.
pub fn Ride.bumps(self, walker: Int = 0) -> List<Tick> {
  claim result == range_list(0, @crowds.size).filter(tick => is_hit(@crowds, walker, tick))

  var ticks = List<Tick>()
  for tick, crowd in @crowds {
    if crowd.walkers[walker].is_just_hit() { ticks.push(tick) }
  }

  ticks
}

// For each brass ring, the tick at which the player grabs it, if they do. Rivals leave them alone.
pub fn Ride.grabs(self, round: Round) -> List<Tick?> {
  claim result.size == round.brass.size
  claim every i, grab in result { is_first_touch(grab, round.brass[i], @crowds, round) }

  round.brass.map(brass => @grab_of(brass, round))
}

fn Ride.grab_of(self, brass: Fixture, round: Round) -> Tick? {
  claim is_first_touch(result, brass, @crowds, round)

  for tick, crowd in @crowds {
    if round.carousel.is_within(brass_reach, crowd.player().spot, brass, tick) { return tick }
  }

  none
}
