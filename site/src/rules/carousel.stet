// The turning rings, and what the fairground looks like to someone who rides one.
import ./rulebook { after_standing, is_on }
import ./spot { Spot }

pub const ticks_per_second = 30
pub const longest_tune = 20 * ticks_per_second

// The organ fills the middle, the rings lie around it, and the boardwalk lies around them.
pub const organ_radius = 1800
pub const ring_width = 2200
pub const rim_radius = organ_radius + 3 * ring_width

pub type Tick = Int where 0 <= it <= longest_tune

// A ring's lane is the circle along its middle, where its animals stand.
pub table Ring | title: Str | lane: Int {
  inner        | "Inner"    | 2900
  middle       | "Middle"   | 5100
  outer        | "Outer"    | 7300
}

// A place on a border belongs to the ring inside it, so a ring has its outer edge and not its inner
// one. The organ's wall has no ring inside it, and goes to the inner ring.
pub fn ring_under(spot: Spot) -> Ring? {
  claim every ring: Ring { (result == ring) == is_on(ring, spot) }

  if spot.radius == organ_radius { return :inner }
  Ring.all.first_where(ring => -ring_width / 2 < spot.radius - ring.lane <= ring_width / 2)
}

// The angle that a ring turns in a tick. It's negative for one that turns counterclockwise.
pub type Speed = Int where -1000 <= it <= 1000

pub data Carousel { inner: Speed, middle: Speed, outer: Speed, gripping: List<Ring> = [] }

pub fn Carousel.speed(self, ring: Ring) -> Speed {
  match ring {
    :inner => @inner
    :middle => @middle
    :outer => @outer
  }
}

// The angle that someone who stands at this spot is carried through in a tick.
pub fn Carousel.drift(self, spot: Spot) -> Speed {
  ring = ring_under(spot) else return 0
  if @gripping.has(ring) { @speed(ring) } else { 0 }
}

// Where someone who's at this spot ends up, if they stand for this many ticks.
pub fn Carousel.carry(self, spot: Spot, ticks: Tick = 1) -> Spot {
  claim result == after_standing(spot, self, ticks)

  spot.turned(@drift(spot) * ticks)
}

// Something that's bolted to a ring. Its home is where it stands before the music starts.
pub data Fixture { ring: Ring, home: Spot }

// Where a fixture is at this tick, as seen from above.
pub fn Carousel.place(self, fixture: Fixture, tick: Tick) -> Spot {
  fixture.home.turned(@speed(fixture.ring) * tick)
}

// Whether someone who stands at `spot` is within `reach` of where the fixture is at this tick.
pub fn Carousel.is_within(self, reach: Int, spot: Spot, fixture: Fixture, tick: Tick) -> Bool {
  spot.distance_to(@place(fixture, tick)) <= reach
}

pub type Viewpoint = above | riding(Ring)

// How far a viewpoint has been carried round by this tick.
pub fn Carousel.turn(self, viewpoint: Viewpoint, tick: Tick) -> Int {
  match viewpoint {
    :above => 0
    :riding(ring) => @speed(ring) * tick
  }
}

// Where a spot on the ground appears from a viewpoint. Both pictures are painted through this.
pub fn Carousel.seen_from(self, viewpoint: Viewpoint, spot: Spot, tick: Tick) -> Spot {
  spot.turned(-@turn(viewpoint, tick))
}

// Both views show the same position at the same tick.
pub proof fn views_agree(carousel: Carousel, ring: Ring, a: Spot, b: Spot, tick: Tick) {
  spec seen_a = carousel.seen_from(:riding(ring), a, tick)
  spec seen_b = carousel.seen_from(:riding(ring), b, tick)

  claim carousel.seen_from(:above, a, tick) == a

  // The plank that a ring's view shows you on is the plank that's under you from above.
  claim carousel.place(Fixture { ring, home: seen_a }, tick) == a

  // No view makes two things look nearer or farther apart than they are.
  claim seen_a.distance_to(seen_b) == a.distance_to(b)
}

// In its own ring's view a fixture stands still, so a bent line that clears it there clears it for
// real, and one that touches it there touches it for real.
pub proof fn ring_view_is_honest(
  carousel: Carousel,
  fixture: Fixture,
  spot: Spot,
  reach: Int,
  tick: Tick,
) {
  spec viewpoint = Viewpoint.riding(fixture.ring)
  spec seen = carousel.seen_from(viewpoint, spot, tick)

  claim carousel.seen_from(viewpoint, carousel.place(fixture, tick), tick) == fixture.home
  claim carousel.is_within(reach, spot, fixture, tick) == (seen.distance_to(fixture.home) <= reach)
}
