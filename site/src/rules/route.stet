// A walking line, as seen from above.
import ./carousel { Tick, longest_tune, organ_radius, rim_radius }
import ./spot { Point, Spot }

// Everyone walks this far in a tick, which is three meters a second.
pub const stride = 100

// Rounding a stride's end to a Spot can lengthen it a little.
const longest_stride = stride + 2

pub const innermost = organ_radius + 300
pub const outermost = rim_radius + 1200

// A stride along the organ's wall covers this angle.
const stride_round_organ = 272

pub fn is_walkable(spot: Spot) -> Bool { innermost <= spot.radius <= outermost }

// The first spot is the start, and each later one takes a tick to reach. A pause repeats a spot.
pub type Route { pub readonly spots: List<Spot> }
  claim 1 <= @spots.size <= longest_tune + 1
  // Nobody walks through the organ or off the boardwalk, and nobody outruns the others.
  claim every spot in @spots { organ_radius < innermost <= spot.radius <= outermost }
  claim every i in 1..@spots.size { @spots[i - 1].distance_to(@spots[i]) <= longest_stride }

pub fn Route.new(start: Spot) -> Route {
  claim if is_walkable(start) { result.spots == [start] }

  Route { spots: [nearest_walkable(start)] }
}

fn nearest_walkable(spot: Spot) -> Spot {
  Spot { radius: spot.radius.clamp(innermost, outermost), angle: spot.angle }
}

// How long the line takes to walk, if nothing gets in the way.
pub fn Route.ticks(self) -> Tick { @spots.size - 1 }

pub fn Route.start(self) -> Spot { @spots[0] }
pub fn Route.tip(self) -> Spot { @spots[@ticks()] }

// Where someone is after this many steps. They wait at the tip once they've reached it.
pub fn Route.after(self, steps: Tick) -> Spot { @spots[min(steps, @ticks())] }

// Whether someone who has taken this many steps has nothing left to do but wait.
pub fn Route.is_at_tip(self, steps: Tick) -> Bool {
  @spots[min(steps, @ticks())..].all(spot => spot == @tip())
}

// Drawing on leaves what's been drawn as it was, and adds no step after the music has stopped.
spec fn is_drawn_on(before: [Spot], after: [Spot], music: Tick) -> Bool {
  before.size <= after.size <= max(before.size, music + 1) and after[..before.size] == before
}

// Walks to within a stride of the target, going round the organ, or until the music stops.
pub fn Route.head_for(edit self, target: Spot, music: Tick) {
  claim is_drawn_on(old @spots, @spots, music)

  goal = nearest_walkable(target)
  while @tip().distance_to(goal) >= stride {
    if not @step_to(stride_toward(@tip(), goal), music) { return }
  }
}

// Turns this many degrees to the walker's right, and then takes some steps.
pub fn Route.steer(edit self, degrees: F64, steps: Tick, music: Tick) {
  claim is_drawn_on(old @spots, @spots, music)

  tip = @tip()
  way = match @spots.last_where(spot => spot != tip) {
    some(behind) => tip.point() - behind.point()
    none => -tip.point()
  }

  angle = way.y.atan2(way.x) + degrees.to_radians()
  ahead = Point { x: angle.cos(), y: angle.sin() } * F64(steps * stride + stride / 2)
  @head_for((tip.point() + ahead).spot(), music)
}

pub fn Route.pause(edit self, ticks: Tick, music: Tick) {
  claim is_drawn_on(old @spots, @spots, music)

  for _ in 0..ticks {
    if not @step_to(@tip(), music) { return }
  }
}

fn Route.step_to(edit self, next: Spot, music: Tick) -> Bool {
  if @ticks() >= music or not is_walkable(next) or @tip().distance_to(next) > longest_stride {
    return false
  }

  @spots.push(next)
  true
}

fn stride_toward(from: Spot, goal: Spot) -> Spot {
  way = goal.point() - from.point()
  ahead = (from.point() + way * (F64(stride) / way.length())).spot()
  if ahead.radius >= innermost { return nearest_walkable(ahead) }

  is_clockwise = goal.turned(-from.angle).point().y >= 0.0
  turn = stride_round_organ * innermost / max(from.radius, innermost)
  from.turned(if is_clockwise { turn } else { -turn })
}

// Keeps only the first `ticks` steps.
pub fn Route.cut_to(edit self, ticks: Tick) {
  claim @spots == (old @spots)[..min(ticks + 1, old @spots.size)]

  @spots.truncate(ticks + 1)
}

// The step that's nearest to a spot, if any is within `reach`. Of equals, it's the latest.
pub fn Route.step_near(self, spot: Spot, reach: Int, from: Tick = 0) -> Tick? {
  var nearest: Tick? = none, least = reach
  for step in from..=@ticks() {
    distance = @spots[step].distance_to(spot)
    if distance <= least { (nearest, least) = (step, distance) }
  }

  nearest
}
