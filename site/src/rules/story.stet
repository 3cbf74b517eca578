// What happens to everyone in a round. The pictures, the words and the score all come from this.
import ./carousel { Fixture, Tick, ticks_per_second }
import ./ride { Ride }
import ./round { Round }
import ./route { Route }
import ./spot { Spot }
import ./walker { Seat }

pub data Track {
  // Where the walker is at each tick, as seen from above.
  spots: List<Spot>,
  // The tick at which they stop walking.
  walked: Tick,
  bumps: List<Tick> = [],
  seat: Seat? = none,
}

pub fn Track.at(self, tick: Tick) -> Spot { @spots[min(tick, @spots.size - 1)] }

pub data Story {
  player: Track,
  rivals: List<Track>,
  grabs: List<Tick?>,
  // The first animal that the player arrives at, even if it's taken.
  first_arrival: Seat?,
}

pub fn Story.brass_count(self) -> Size { @grabs.count(grab => grab is not none) }

pub fn Story.brass_left(self, round: Round, tick: Tick) -> List<Fixture> {
  var left = List<Fixture>()
  for i, grab in @grabs {
    if not (grab is some(grabbed) and grabbed <= tick) { left.push(round.brass[i]) }
  }

  left
}

// The name of whoever gets an animal, and the tick at which they do.
pub fn Story.rider_of(self, animal: Int, round: Round) -> (Text, Tick)? {
  if @player.seat is some(seat) and seat.animal == animal { return ("You", seat.since) }
  for i, track in @rivals {
    if track.seat is some(seat) and seat.animal == animal {
      return (round.rivals[i].character.title, seat.since)
    }
  }

  none
}

pub fn Story.of(round: Round, route: Route) -> Story {
  ride = Ride(round, route)
  Story {
    player: track_of(ride, 0),
    rivals: List.filled_by(round.rivals.size, i => track_of(ride, i + 1)),
    grabs: ride.grabs(round),
    first_arrival: ride.first_arrival(round),
  }
}

fn track_of(ride: Ride, walker: Int) -> Track {
  Track {
    spots: ride.trail(walker),
    walked: ride.crowds.find_where(crowd => crowd.walkers[walker].is_at_tip)
      else (ride.crowds.size - 1),
    bumps: ride.bumps(walker: walker),
    seat: ride.last().walkers[walker].seat,
  }
}

// Puts the player on a line just as it's drawn, and gives away nothing of what they'd meet on it.
pub fn Story.with_plan(self, route: Route) -> Story {
  spots = List.filled_by(@player.spots.size, tick => route.after(tick))
  Story { ..self, player: Track { spots, walked: route.ticks() } }
}

// There are two decimals, so that no two ticks look like a tie.
pub fn in_seconds(ticks: Int) -> Text { "{(F64(ticks) / F64(ticks_per_second)).to_fixed(2)}s" }
