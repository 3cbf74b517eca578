// What a round holds before anybody moves.
import ./carousel { Carousel, Fixture, Tick }
import ./cast { Character }
import ./route { Route }
import ./spot { Spot }

// A walker touches each kind of thing when their middles are this close.
pub const pole_reach = 450
pub const brass_reach = 650
pub const animal_reach = 1000

// Each rival brings one animal, so there's always one seat fewer than there are walkers.
pub data Rival { character: Character, route: Route, mount: Fixture }

pub data Round {
  carousel: Carousel,
  // The tick at which the music stops.
  music: Tick,
  // Where the player starts.
  start: Spot,
  rivals: List<Rival> = [],
  poles: List<Fixture> = [],
  brass: List<Fixture> = [],
}

pub fn Round.is_on_pole(self, spot: Spot, tick: Tick) -> Bool {
  @poles.any(pole => @carousel.is_within(pole_reach, spot, pole, tick))
}
