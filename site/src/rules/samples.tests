// Values that several files' tests share.
import ./carousel { Carousel, Fixture, Ring, Tick, longest_tune }
import ./commentary
import ./game { Game }
import ./round { Rival, Round }
import ./route { Route }
import ./spot { Angle, Spot }
import ./story { Story }

pub const loose = Carousel { inner: 300, middle: -200, outer: 100 }
pub const gripping = Carousel { ..loose, gripping: Ring.all }

pub fn at(radius: Int, degrees: Int) -> Spot { Spot { radius, angle: degrees * 100 } }

pub fn on_outer(degrees: Int) -> Fixture { Fixture { ring: :outer, home: at(7300, degrees) } }

// Waits on the boardwalk and then walks straight in, to reach the outer lane at `arrival`.
pub fn walk_in(degrees: Int, arrival: Tick) -> Route {
  var route = Route(at(9300, degrees))
  route.wait(arrival - 20, loose, longest_tune)
  route.head_for(at(7300, degrees), longest_tune)
  route
}

// The outer ring turns a degree a tick, so its one animal is at 90° at tick 90, where Zita meets
// it. An animal there is in reach from 7° away, a brass ring from 5°, and a pole from 3°.
pub fn duel(start_degrees: Int) -> Round {
  Round {
    carousel: loose,
    music: 150,
    start: at(9300, start_degrees),
    rivals: [Rival { character: :zita, route: walk_in(90, 90), mount: on_outer(0) }],
  }
}

pub fn gripping_duel(start_degrees: Int) -> Round {
  Round { ..duel(start_degrees), carousel: gripping }
}

// The line that one click on a ring's lane draws.
pub fn straight_to(round: Round, ring: Ring, degrees: Int) -> Route {
  var route = Route(round.start)
  route.head_for(at(ring.lane, degrees), round.music)
  route
}

// What the player is told of how this line ends.
pub fn told(round: Round, route: Route) -> Text { commentary.ending(round, Story.of(round, route)) }

// Wins the round that's open by its perfect dash, and goes on to the next.
pub fn win_round(edit game: Game) {
  game.settle(game.deal.perfect_dash)
  game.go_on()
}

// A game whose earlier rounds were won by their perfect dashes.
pub fn game_in_round(number: Int, carousel: Int = 7) -> Game {
  var game = Game(carousel)
  for _ in 1..number { win_round(edit game) }

  game
}

// A round of carousel 7, as it's dealt in such a game.
pub fn first_try(number: Int) -> Round { game_in_round(number).deal.round }

// What a player can do to a line. An ambush heads for the end of a rival's line, where seats are
// fought over.
pub type Move = head_for(Ring, Angle) | ambush(rival: u8) | steer(i8) | wait(u8) | back_up(u8)

pub fn drawn(round: Round, moves: [Move]) -> Route {
  var route = Route(round.start)
  for move in moves {
    match move {
      :head_for(ring, angle) => {
        route.head_for(Spot { radius: ring.lane, angle }.turned(round.start.angle), round.music)
      }
      :ambush(rival) => {
        route.head_for(round.rivals[Int(rival) % round.rivals.size].route.tip(), round.music)
      }
      :steer(degrees) => route.steer(F64(degrees), 3, round.music)
      :wait(ticks) => route.wait(ticks, round.carousel, round.music)
      :back_up(ticks) => route.cut_to(max(route.ticks() - ticks, 0))
    }
  }

  route
}
