// One person's progress along their line.
import ./carousel { Fixture, Tick, longest_tune }
import ./round { Round, animal_reach, pole_reach }
import ./route { Route }
import ./rulebook { is_arriving, is_walked }
import ./spot { Spot }

// Someone who's hit by a pole loses this many ticks.
pub const daze_ticks = 21

// The animal is an index into the round's rivals.
pub data Seat { animal: Size, since: Tick }

pub data Walker {
  spot: Spot,
  steps: Tick = 0,
  // They have nowhere left to walk, though their line may have a wait still to run.
  is_at_tip: Bool = false,
  // How many more ticks they'll spend on the floor.
  daze: Tick = 0,
  seat: Seat? = none,
}

pub fn Walker.is_just_hit(self) -> Bool { @daze == daze_ticks }

// They're on their feet, with nowhere left to walk.
pub fn Walker.has_stopped(self) -> Bool { @is_at_tip and @daze == 0 }

pub fn Walker.rides(self, animal: Int) -> Bool { @seat is some(seat) and seat.animal == animal }

// Unless dazed, takes a step or stands once there's none left, and then meets the poles where they
// are at this tick.
pub fn Walker.walk(edit self, route: Route, round: Round, tick: Tick) {
  claim is_walked(old self, self, route, round, tick)
  claim @seat == old @seat

  if @daze > 0 {
    @daze -= 1
    return
  }

  @spot = if @steps < route.ticks() { route.after(@steps + 1) } else { round.carousel.carry(@spot) }
  @steps = min(@steps + 1, route.ticks())
  @is_at_tip = route.is_at_tip(@steps)
  if round.is_on_pole(@spot, tick) { @daze = daze_ticks }
}

// Walking past an animal isn't arriving at it. You have to be standing at the end of your line,
// except as the music stops, when being beside it is enough.
pub fn Walker.has_arrived(self, mount: Fixture, round: Round, tick: Tick) -> Bool {
  claim result == is_arriving(self, mount, round, tick)

  is_ready = @has_stopped() or tick == round.music
  is_ready and round.carousel.is_within(animal_reach, @spot, mount, tick)
}
