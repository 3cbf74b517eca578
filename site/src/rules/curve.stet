// Makes up routes that look as if a person had drawn them.
import random { Rng }
import ./carousel { Tick, longest_tune }
import ./route { Route, innermost, is_walkable, outermost, stride }
import ./rulebook { has_no_wait }
import ./spot { Point, Spot, full_turn }

const pieces = 40
const tries = 60

// Looks for a curve between two spots that takes from `least` to `most` ticks to walk.
pub fn find(edit rng: Rng, from: Spot, to: Spot, least: Int, most: Int) -> Route? {
  claim if result is some(route) { has_no_wait(route) }
  claim if result is some(route) and is_walkable(from) { route.spots[0] == from }

  for _ in 0..tries {
    corners = random_curve(edit rng, from, to) else continue

    // Measuring a curve is much cheaper than walking it, and rules most of them out.
    if not least <= length(corners) / stride <= most { continue }
    var route = Route(from)
    for corner in corners { route.head_for(corner, longest_tune) }
    if least <= route.ticks() <= most { return route }
  }

  none
}

// Pulls a line's end to `to`, and its middle aside at random, by less than `sway` in x and y.
// The new line has just `steps` steps, so it may stop short. It's none if it gets there sooner.
pub fn bend(edit rng: Rng, line: Route, to: Spot, sway: Int, steps: Tick) -> Route? {
  claim if result is some(route) {
    has_no_wait(route) and route.spots[0] == line.spots[0] and route.ticks() == steps
  }

  shift = to.point() - line.tip().point()
  xs = [0, rng.between(-sway, sway), rng.between(-sway, sway), 0]
  ys = [0, rng.between(-sway, sway), rng.between(-sway, sway), 0]

  var route = Route(line.start())
  for piece in 1..=pieces {
    along = F64(piece) / F64(pieces)
    aside = Point { x: F64(bezier(xs, along)), y: F64(bezier(ys, along)) }
    corner = line.after(line.ticks() * piece / pieces).point() + shift * along + aside
    route.head_for(corner.spot(), steps)
  }

  if route.ticks() == steps { route } else { none }
}

// The radius and the angle each follow a Bézier curve, so the line sweeps round the carousel. It's
// none if it would scrape the organ or the fence.
fn random_curve(edit rng: Rng, from: Spot, to: Spot) -> List<Spot>? {
  sweep = (to.angle - from.angle + full_turn / 2).floor_mod(full_turn) - full_turn / 2
  sway = full_turn / 4
  radii = [from.radius, rng.between(-1000, 7000), rng.between(0, 9000), to.radius]
  turns = [0, rng.between(-sway, sway) / 3, sweep + rng.between(-sway, sway), sweep]

  var corners: List<Spot> = [from]
  for piece in 1..=pieces {
    along = F64(piece) / F64(pieces)
    radius = bezier(radii, along)
    if not innermost <= radius <= outermost { return none }
    corners.push(Spot { ..from, radius }.turned(bezier(turns, along)))
  }

  corners
}

fn length(corners: [Spot]) -> Int {
  var total = 0
  for i in 1..corners.size { total += corners[i - 1].distance_to(corners[i]) }

  total
}

fn bezier(controls: [Int], t: F64) -> Int {
  u = 1.0 - t
  ends = F64(controls[0]) * u * u * u + F64(controls[3]) * t * t * t
  middle = 3.0 * u * t * (F64(controls[1]) * u + F64(controls[2]) * t)
  (ends + middle).round().to_int() else panic("a curve's controls are finite")
}
