// Says where things appear in one of the pictures.
import ../rules/carousel { Carousel, Fixture, Ring, Tick, Viewpoint, longest_tune }
import ../rules/spot { Point, Spot }
import ./brush { bearing }

// Each picture shows this far from the axle.
pub const horizon = 10_200.0

// `time` is in ticks. A screen has more frames than there are ticks, so it may lie between two.
pub data Camera { carousel: Carousel, viewpoint: Viewpoint, time: F64 }

pub fn Camera.tick(self) -> Tick { @time.floor().to_int_clamped(0, longest_tune - 1) }

pub fn Camera.see(self, spot: Spot, tick: Tick) -> Point {
  @carousel.seen_from(@viewpoint, spot, tick).point()
}

// Where something appears now, given where it is on the ground at each tick.
pub fn Camera.follow(self, spot_at: fn(Tick) -> Spot) -> Point {
  tick = @tick()
  (now, next) = (@see(spot_at(tick), tick), @see(spot_at(tick + 1), tick + 1))
  now + (next - now) * (@time - F64(tick))
}

pub fn Camera.fixture(self, fixture: Fixture) -> Point {
  @follow(tick => @carousel.place(fixture, tick))
}

const east = Spot { radius: 1000, angle: 0 }

// These two give how far a ring, or the ground, appears to have turned, in radians.
pub fn Camera.ring_angle(self, ring: Ring) -> F64 {
  bearing(@fixture(Fixture { ring, home: east }))
}

pub fn Camera.ground_angle(self) -> F64 { bearing(@follow(_ => east)) }
