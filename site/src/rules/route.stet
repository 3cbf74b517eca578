// A walking line, as seen from above.
import ./carousel { Carousel, Tick, longest_tune, organ_radius, rim_radius }
import ./rulebook { after_standing }
import ./spot { Point, Spot }

// Everyone walks this far in a tick, which is three meters a second.
pub const stride = 100

// Rounding a stride's end to a Spot can lengthen it a little.
const longest_stride = stride + 2

pub const innermost = organ_radius + 300
pub const outermost = rim_radius + 1200

// A stride along the organ's wall covers this angle.
const stride_round_organ = 272

pub fn is_walkable(spot: Spot) -> Bool { innermost <= spot.radius <= outermost }

// The first spot is the start, and each later one takes a tick to reach, by a stride or by a wait.
// A wait repeats a spot, or on a gripping ring follows its arc. A stride can happen to do that too,
// so `waits` says for each spot whether it's reached by one.
pub type Route { pub readonly spots: List<Spot>, pub readonly waits: List<Bool> }
  claim 1 <= @spots.size <= longest_tune + 1 and @waits.size == @spots.size
  // Nobody walks through the organ or off the boardwalk, and nobody outruns the others.
  claim every spot in @spots { organ_radius < innermost <= spot.radius <= outermost }
  claim every i in 1..@spots.size {
    if @waits[i] {
      @spots[i].radius == @spots[i - 1].radius
    } else {
      @spots[i] != @spots[i - 1] and @spots[i - 1].distance_to(@spots[i]) <= longest_stride
    }
  }

pub fn Route.new(start: Spot) -> Route {
  claim if is_walkable(start) { result.spots == [start] }

  Route { spots: [nearest_walkable(start)], waits: [false] }
}

fn nearest_walkable(spot: Spot) -> Spot {
  Spot { radius: spot.radius.clamp(innermost, outermost), angle: spot.angle }
}

// How long the line takes to walk, if nothing gets in the way.
pub fn Route.ticks(self) -> Tick { @spots.size - 1 }

pub fn Route.start(self) -> Spot { @spots[0] }
pub fn Route.tip(self) -> Spot { @spots[@ticks()] }

// Where someone is after this many steps, or the tip if there aren't so many.
pub fn Route.after(self, steps: Tick) -> Spot { @spots[min(steps, @ticks())] }

// Whether someone who has taken this many steps has nothing left to do but wait.
pub fn Route.is_at_tip(self, steps: Tick) -> Bool {
  @waits[min(steps, @ticks()) + 1..].all(is_wait => is_wait)
}

// Drawing on leaves what's been drawn as it was, and adds no step after the music has stopped.
spec fn is_drawn_on(before: Route, after: Route, music: Tick) -> Bool {
  size = before.spots.size
  size <= after.spots.size <= max(size, music + 1)
    and after.spots[..size] == before.spots
    and after.waits[..size] == before.waits
}

spec fn is_walked_on(before: Route, after: Route, music: Tick) -> Bool {
  is_drawn_on(before, after, music)
    and every step in before.spots.size..after.spots.size { not after.waits[step] }
}

// Walks to within a stride of the target, going round the organ, or until the music stops.
pub fn Route.head_for(edit self, target: Spot, music: Tick) {
  claim is_walked_on(old self, self, music)

  goal = nearest_walkable(target)
  while @tip().distance_to(goal) >= stride {
    if not @step_to(stride_toward(@tip(), goal), music) { return }
  }
}

// Turns this many degrees to the walker's right, and then takes some steps.
pub fn Route.steer(edit self, degrees: F64, steps: Tick, music: Tick) {
  claim is_walked_on(old self, self, music)

  tip = @tip()
  way = match @spots.last_where(spot => spot != tip) {
    some(behind) => tip.point() - behind.point()
    none => -tip.point()
  }

  angle = way.y.atan2(way.x) + degrees.to_radians()
  ahead = Point { x: angle.cos(), y: angle.sin() } * F64(steps * stride + stride / 2)
  @head_for((tip.point() + ahead).spot(), music)
}

// Stands for this many ticks, or until the music stops.
pub fn Route.wait(edit self, ticks: Tick, carousel: Carousel, music: Tick) {
  claim is_drawn_on(old self, self, music)
  claim if old @ticks() <= music { @ticks() == min(old @ticks() + ticks, music) }
  claim every step in old @spots.size..@spots.size {
    @waits[step] and @spots[step] == after_standing(@spots[step - 1], carousel, 1)
  }

  for _ in 0..ticks {
    if @ticks() >= music { return }
    next = carousel.carry(@tip())
    @spots.push(next)
    @waits.push(true)
  }
}

fn Route.step_to(edit self, next: Spot, music: Tick) -> Bool {
  is_stride = next != @tip() and @tip().distance_to(next) <= longest_stride
  if @ticks() >= music or not is_walkable(next) or not is_stride { return false }

  @spots.push(next)
  @waits.push(false)
  true
}

fn stride_toward(from: Spot, goal: Spot) -> Spot {
  way = goal.point() - from.point()
  ahead = (from.point() + way * (F64(stride) / way.length())).spot()
  if ahead.radius >= innermost { return nearest_walkable(ahead) }

  is_clockwise = goal.turned(-from.angle).point().y >= 0.0
  turn = stride_round_organ * innermost / max(from.radius, innermost)
  from.turned(if is_clockwise { turn } else { -turn })
}

// The same line, for someone who first stands at its start, where nothing may grip.
pub fn Route.delayed(self, ticks: Tick) -> Route {
  require @ticks() + ticks <= longest_tune

  Route {
    spots: List.filled(ticks, @start()) + @spots,
    waits: [false] + List.filled(ticks, true) + @waits[1..],
  }
}

// Keeps only the first `ticks` steps.
pub fn Route.cut_to(edit self, ticks: Tick) {
  claim @spots == (old @spots)[..min(ticks + 1, old @spots.size)]
  claim @waits == (old @waits)[..@spots.size]

  @spots.truncate(ticks + 1)
  @waits.truncate(ticks + 1)
}

// The step that's nearest to a spot, if any is within `reach`. Of equals, it's the latest.
pub fn Route.step_near(self, spot: Spot, reach: Int, from: Tick = 0) -> Tick? {
  var nearest: Tick? = none, least = reach
  for step in from..=@ticks() {
    distance = @spots[step].distance_to(spot)
    if distance <= least { (nearest, least) = (step, distance) }
  }

  nearest
}
