// What happens to everyone in a round. The pictures, the words and the score all come from this.
import ./carousel { Carousel, Fixture, Tick }
import ./crowd { Crowd }
import ./outcomes
import ./ride { Arrival, Miss, Ride }
import ./round { Round }
import ./route { Route }
import ./rulebook { as_drawn, is_first_touch, is_hit, is_nearest_miss, is_well_laid }
import ./spot { Spot }
import ./walker { Seat }

pub data Track {
  // Where the walker is at each tick, as seen from above.
  spots: List<Spot>,
  // The tick at which their line runs out, waits and all, or at which they sit if that's sooner.
  walked: Tick,
  bumps: List<Tick> = [],
  seat: Seat? = none,
}

pub fn Track.at(self, tick: Tick) -> Spot {
  claim if tick < @spots.size { result == @spots[tick] }

  @spots[min(tick, @spots.size - 1)]
}

pub data Story {
  player: Track,
  rivals: List<Track>,
  grabs: List<Tick?>,
  // The first animal that the player arrives at, even if it's taken.
  first_arrival: Arrival?,
  // These two are only for a player who gets no seat.
  miss: Miss? = none,
  seat_without_poles: Seat? = none,
}

pub fn Story.brass_count(self) -> Size { @grabs.count(grab => grab is not none) }

pub fn Story.brass_left(self, round: Round, tick: Tick) -> List<Fixture> {
  var left = List<Fixture>()
  for i, grab in @grabs {
    if not (grab is some(grabbed) and grabbed <= tick) { left.push(round.brass[i]) }
  }

  left
}

// The name of whoever gets an animal, and the tick at which they do.
pub fn Story.rider_of(self, animal: Int, round: Round) -> (Text, Tick)? {
  if @player.seat is some(seat) and seat.animal == animal { return ("You", seat.since) }
  for i, track in @rivals {
    if track.seat is some(seat) and seat.animal == animal {
      return (round.rivals[i].character.title, seat.since)
    }
  }

  none
}

// A track is true if it has the spots, the bumps and the seat of one of the crowds' walkers.
pub spec fn is_track_of(track: Track, walker: Int, crowds: [Crowd]) -> Bool {
  crowds.size >= 1
    and (every crowd in crowds { 0 <= walker < crowd.walkers.size })
    and track.spots.size == crowds.size
    and (every tick, crowd in crowds { track.spots[tick] == crowd.walkers[walker].spot })
    and track.bumps == range_list(0, crowds.size).filter(tick => is_hit(crowds, walker, tick))
    and track.seat == crowds[crowds.size - 1].walkers[walker].seat
}

pub fn Story.of(round: Round, route: Route) -> Story {
  claim result.rivals.size == round.rivals.size
  claim if Ride(round, route) returns ride {
    is_track_of(result.player, 0, ride.crowds)
      and (every i, track in result.rivals { is_track_of(track, i + 1, ride.crowds) })
      and result.grabs.size == round.brass.size
      and every i, grab in result.grabs { is_first_touch(grab, round.brass[i], ride.crowds, round) }
  }

  claim if result.player.seat is none and Ride(round, route) returns ride {
    is_nearest_miss(result.miss, ride.crowds, round)
  }

  claim if result.player.seat is none and Ride(Round { ..round, poles: [] }, route) returns ride {
    result.seat_without_poles == ride.crowds[round.music].walkers[0].seat
  }

  // Nobody is told that they missed an animal that was in their reach.
  claim if result.miss is some(miss) { miss.gap > 0 }

  // A winner is never told of a miss.
  claim if result.player.seat is not none {
    result.miss is none and result.seat_without_poles is none
  }

  // Exactly one walker is left without a seat.
  claim if is_well_laid(round) {
    Int(result.player.seat is none) + result.rivals.count(track => track.seat is none) == 1
  }

  ride = Ride(round, route)
  spec walkers = ride.crowds[round.music].walkers
  prove if is_well_laid(round) { walkers.count(walker => walker.seat is none) == 1 } by {
    outcomes.one_is_left_standing(ride.crowds, route, round)
  }

  rivals = List.filled_by(round.rivals.size, i => track_of(ride, i + 1, round.rivals[i].route))
  prove rivals.map(track => track.seat) == walkers[1..].map(walker => walker.seat)
  prove rivals.count(track => track.seat is none)
    == walkers[1..].count(walker => walker.seat is none)
  var story = Story {
    player: track_of(ride, 0, route),
    rivals,
    grabs: ride.grabs(round),
    first_arrival: ride.first_arrival(round),
  }

  if story.player.seat is none {
    proof outcomes.every_chance_is_missed(ride.crowds, route, round)
    story.miss = ride.nearest_miss(round)
    story.seat_without_poles = Ride(Round { ..round, poles: [] }, route).player_seat()
  }

  story
}

fn track_of(ride: Ride, walker: Int, route: Route) -> Track {
  claim is_track_of(result, walker, ride.crowds)

  walked = ride.crowds.find_where(crowd => {
    crowd.walkers[walker].steps == route.ticks() or crowd.walkers[walker].seat is not none
  })

  Track {
    spots: ride.trail(walker),
    walked: walked else (ride.crowds.size - 1),
    bumps: ride.bumps(walker: walker),
    seat: ride.last().walkers[walker].seat,
  }
}

// Puts the player on a line just as it's drawn, and gives away nothing of what they'd meet on it.
pub fn Story.with_plan(self, route: Route, carousel: Carousel) -> Story {
  claim result.rivals == @rivals and result.player.spots.size == @player.spots.size
  claim every tick, spot in result.player.spots { spot == as_drawn(route, carousel, tick) }
  claim result.player.seat is none and result.player.bumps.is_empty()

  spots = List.filled_by(@player.spots.size, tick => {
    carousel.carry(route.after(tick), ticks: max(tick - route.ticks(), 0))
  })

  Story { ..self, player: Track { spots, walked: route.ticks() } }
}
