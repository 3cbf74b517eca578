// Everyone in a round, and who gets which seat.
import ./carousel { Tick }
import ./round { Round }
import ./route { Route }
import ./walker { Seat, Walker }

// The player is first, and the rivals follow in the round's order.
pub type Crowd { pub readonly walkers: List<Walker> }
  claim @walkers.size >= 1
  // No animal has two riders.
  claim every i, a in @walkers {
    every j, b in @walkers {
      if a.seat is some(seat) and b.rides(seat.animal) { i == j }
    }
  }

pub fn Crowd.new(round: Round) -> Crowd {
  rivals = round.rivals.map(rival => Walker { spot: rival.route.start() })
  Crowd { walkers: [Walker { spot: round.start }] + rivals }
}

pub fn Crowd.player(self) -> Walker { @walkers[0] }

pub fn Crowd.is_taken(self, animal: Int) -> Bool { @walkers.any(walker => walker.rides(animal)) }

// Riders go round with their animals, and the rest walk on. `route` is the player's.
pub fn Crowd.move(edit self, route: Route, round: Round, tick: Tick) {
  claim @walkers.size == old @walkers.size
  claim every i, walker in @walkers { walker.seat == (old @walkers)[i].seat }

  for i, edit walker in @walkers {
    if walker.seat is some(seat) {
      walker.spot = round.carousel.place(round.rivals[seat.animal].mount, tick)
    } else {
      walker.walk(if i == 0 { route } else { round.rivals[i - 1].route }, round, tick)
    }
  }
}

// These are the rules of seating, for one tick that leads from `before` to `after`.
pub spec fn is_seated_fairly(before: Crowd, after: Crowd, round: Round, tick: Tick) -> Bool {
  after.walkers.size == before.walkers.size and every i, walker in after.walkers {
    match (before.walkers[i].seat, walker.seat) {
      // A rider is never unseated, so a later arrival gets nothing.
      (some(seat), _) => walker.seat == seat
      // A seat is only given to someone who has arrived at it.
      (none, some(seat)) => seat.since == tick
        and seat.animal < round.rivals.size
        and walker.has_arrived(round.rivals[seat.animal].mount, round, tick)
      // Nobody is left standing at an empty animal. Ties go to the player, who's only left
      // standing at one that was taken at an earlier tick.
      (none, none) => every animal, rival in round.rivals {
        if walker.has_arrived(rival.mount, round, tick) {
          if i == 0 { before.is_taken(animal) } else { after.is_taken(animal) }
        }
      }
    }
  }
}

pub fn Crowd.take_seats(edit self, round: Round, tick: Tick) {
  claim is_seated_fairly(old self, self, round, tick)

  // The player chooses first, which is how they win a tie.
  for i in 0..@walkers.size {
    if @walkers[i].seat is none and @empty_animal_for(@walkers[i], round, tick) is some(animal) {
      @walkers[i].seat = Seat { animal, since: tick }
    }
  }
}

fn Crowd.empty_animal_for(self, walker: Walker, round: Round, tick: Tick) -> Size? {
  for animal, rival in round.rivals {
    if walker.has_arrived(rival.mount, round, tick) and not @is_taken(animal) { return animal }
  }

  none
}
