// Says where things appear in one of the pictures.
import ../rules/carousel { Carousel, Fixture, Ring, Tick, Viewpoint, longest_tune }
import ../rules/spot { Point, Spot }
import ../rules/story { Track }
import ./brush { bearing }

// Each picture shows this far from the axle.
pub const horizon = 10_200.0

// `time` is in ticks. A screen has more frames than there are ticks, so it may lie between two.
pub data Camera { carousel: Carousel, viewpoint: Viewpoint, time: F64 }

pub fn Camera.tick(self) -> Tick {
  claim if 0.0 <= @time <= F64(longest_tune) { F64(result) == @time.floor() }

  @time.floor().to_int_clamped(0, longest_tune)
}

pub fn Camera.see(self, spot: Spot, tick: Tick) -> Point {
  @carousel.seen_from(@viewpoint, spot, tick).point()
}

// Where something appears now, given where it is on the ground at each tick.
fn Camera.follow(self, spot_at: fn(Tick) -> Spot) -> Point {
  tick = @tick()
  now = @see(spot_at(tick), tick)
  if @time == F64(tick) or tick == longest_tune { return now }
  now + (@see(spot_at(tick + 1), tick + 1) - now) * (@time - F64(tick))
}

pub fn Camera.walker(self, track: Track) -> Point { @follow(tick => track.at(tick)) }

pub fn Camera.fixture(self, fixture: Fixture) -> Point {
  @follow(tick => @carousel.place(fixture, tick))
}

// Where a picture has to put something that's at `now` at this tick, and at `next` a tick later. On
// the tick that's just where `seen_from` says, and from there it goes straight, at an even pace.
spec fn picture_of(camera: Camera, now: Spot, next: Spot, tick: Tick) -> Point {
  from = camera.carousel.seen_from(camera.viewpoint, now, tick).point()
  if camera.time == F64(tick) or tick == longest_tune { return from }
  to = camera.carousel.seen_from(camera.viewpoint, next, tick + 1).point()
  from + (to - from) * (camera.time - F64(tick))
}

// What carousel.stet proves of the views holds of the pictures, for walkers, lines and fixtures.
pub proof fn pictures_show_the_views(camera: Camera, track: Track, fixture: Fixture, step: Tick) {
  require not track.spots.is_empty()

  spec carousel = camera.carousel
  spec tick = camera.tick()
  spec next = min(tick + 1, longest_tune)

  claim identical(camera.walker(track), picture_of(camera, track.at(tick), track.at(next), tick))
  claim identical(
    camera.see(track.at(step), step),
    carousel.seen_from(camera.viewpoint, track.at(step), step).point(),
  )
  claim identical(
    camera.fixture(fixture),
    picture_of(camera, carousel.place(fixture, tick), carousel.place(fixture, next), tick),
  )
}

const east = Spot { radius: 1000, angle: 0 }

// These two give how far a ring, or the ground, appears to have turned, in radians.
pub fn Camera.ring_angle(self, ring: Ring) -> F64 {
  bearing(@fixture(Fixture { ring, home: east }))
}

pub fn Camera.ground_angle(self) -> F64 { bearing(@follow(_ => east)) }
