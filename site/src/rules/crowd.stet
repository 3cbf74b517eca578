// Everyone in a round, and who gets which seat.
import ./carousel { Tick }
import ./round { Round }
import ./route { Route }
import ./rulebook {
  has_rider, is_arriving, is_fair_to, is_lined_up, is_moved, is_riding, is_seated_fairly,
}
import ./walker { Seat, Walker }

// The player is first, and the rivals follow in the round's order.
pub type Crowd { pub readonly walkers: List<Walker> }
  claim @walkers.size >= 1
  // No animal has two riders.
  claim every i, a in @walkers {
    every j, b in @walkers {
      if a.seat is some(seat) and is_riding(b, seat.animal) { i == j }
    }
  }

pub fn Crowd.new(round: Round) -> Crowd {
  claim is_lined_up(result.walkers, round)

  rivals = round.rivals.map(rival => Walker { spot: rival.route.start() })
  Crowd { walkers: [Walker { spot: round.start }] + rivals }
}

pub fn Crowd.player(self) -> Walker { @walkers[0] }

pub fn Crowd.is_taken(self, animal: Int) -> Bool {
  claim result == has_rider(@walkers, animal)

  @walkers.any(walker => walker.rides(animal))
}

// Riders go round with their animals, and the rest walk on. `route` is the player's.
pub fn Crowd.move(edit self, route: Route, round: Round, tick: Tick) {
  proved require @walkers.size == round.rivals.size + 1

  claim is_moved(old @walkers, @walkers, route, round, tick)
  claim every i, walker in @walkers { walker.seat == (old @walkers)[i].seat }

  for i, edit walker in @walkers {
    if walker.seat is some(seat) {
      walker.spot = round.carousel.place(round.rivals[seat.animal].mount, tick)
    } else {
      walker.walk(if i == 0 { route } else { round.rivals[i - 1].route }, round, tick)
    }
  }
}

pub fn Crowd.take_seats(edit self, round: Round, tick: Tick) {
  claim is_seated_fairly(old @walkers, @walkers, round, tick)
  claim every i, walker in @walkers { walker == Walker { ..(old @walkers)[i], seat: walker.seat } }

  // The player chooses first, which is how they win a tie.
  for i in 0..@walkers.size {
    invariant every done in 0..i { is_fair_to(done, old @walkers, @walkers, round, tick) }

    if @walkers[i].seat is none and @empty_animal_for(@walkers[i], round, tick) is some(animal) {
      @walkers[i].seat = Seat { animal, since: tick }
    }
  }
}

fn Crowd.empty_animal_for(self, walker: Walker, round: Round, tick: Tick) -> Size? {
  claim match result {
    some(animal) => animal < round.rivals.size
      and is_arriving(walker, round.rivals[animal].mount, round, tick)
      and not has_rider(@walkers, animal)
    none => every animal, rival in round.rivals {
      if is_arriving(walker, rival.mount, round, tick) { has_rider(@walkers, animal) }
    }
  }

  for animal, rival in round.rivals {
    if walker.has_arrived(rival.mount, round, tick) and not @is_taken(animal) { return animal }
  }

  none
}
