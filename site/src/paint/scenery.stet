// Paints the parts of the fairground that nobody can bump into or grab.
import browser
import math { tau }
import ../rules/carousel { Carousel, Fixture, Ring, organ_radius, ring_width }
import ../rules/round { Round }
import ../rules/spot { Point, Spot, full_turn }
import ./brush { Pen, cream, disc, faded, hoop, ink, placed, polar, stripes }
import ./camera { Camera, horizon }
import ./figures
import ./fixtures

const axle = Point {}
const fence = horizon - 150.0
const trim = "#c9973f"
const no_shade = brush.thinned(ink, 0.0)
const deep_shade = brush.thinned(ink, 0.55)
const tooth_size = 380.0
const arrow_spacing = 300.0

data Deck { boards: Literal, stripe: Literal, horses: Literal, marks: Literal, stalls: Int }

table deck_of(ring: Ring) -> Deck {
  :inner  => Deck { boards: "#3c2a6e", stripe: "#433077", horses: "#5c4899", marks: "#9f8ae6", stalls: 6 }
  :middle => Deck { boards: "#12484f", stripe: "#154f57", horses: "#276b72", marks: "#55b3bb", stalls: 10 }
  :outer  => Deck { boards: "#5e1c38", stripe: "#66203e", horses: "#853556", marks: "#d06a92", stalls: 14 }
}

pub fn paint(pen: Pen, camera: Camera, round: Round) {
  placed(pen, axle, camera.ground_angle(), () => boardwalk(pen))
  for ring in reverse Ring.all {
    placed(pen, axle, camera.ring_angle(ring), () => {
      deck(pen, ring)
      if round.carousel.gripping.has(ring) { teeth(pen, ring) }
      if camera.viewpoint == :above { arrows(pen, round.carousel, ring) }
    })

    taken_horses(pen, camera, round, ring)
  }

  placed(pen, axle, camera.ground_angle(), () => organ(pen))
}

// The other rings' teeth are brought back a little, so that it's still plain which of them grip.
pub fn dim_all_but(pen: Pen, camera: Camera, ring: Ring) {
  shadow = "rgb(20 11 29 / 0.7)"
  half = F64(ring_width / 2) + 90.0
  outside = F64(ring.lane) + half
  disc(pen, axle, F64(ring.lane) - half, shadow)
  hoop(pen, axle, (outside + fence) / 2.0, shadow, fence - outside)
  for other in camera.carousel.gripping {
    if other == ring { continue }
    faded(pen, 0.35, () => placed(pen, axle, camera.ring_angle(other), () => teeth(pen, other)))
  }
}

// Keeps what's painted to the boards of one ring.
pub fn only_on(pen: Pen, ring: Ring, paint_ring: fn()) {
  pen.save()
  brush.circle(pen, axle, F64(ring.lane + ring_width / 2))
  pen.arc(0, 0, ring.lane - ring_width / 2, 0, tau)
  pen.clip(:evenodd)
  paint_ring()
  pen.restore()
}

fn boardwalk(pen: Pen) {
  disc(pen, axle, fence, "#2b1b30")
  pen.begin_path()
  for plank in -14..=14 {
    y = F64(plank) * 700.0
    half = (fence * fence - y * y).sqrt()
    pen.move_to(-half, y)
    pen.line_to(half, y)
  }

  brush.stroke(pen, "#1f1326", 60.0)
  hoop(pen, axle, fence, "#4a3150", 90.0)
}

fn deck(pen: Pen, ring: Ring) {
  colors = deck_of(ring)
  edge = F64(ring.lane + ring_width / 2)
  disc(pen, axle, edge + 170.0, "rgb(0 0 0 / 0.3)")
  disc(pen, axle, edge, colors.boards)
  stripes(pen, axle, edge, colors.stalls, colors.stripe)
  lights(pen, edge, colors.stalls * 4)
}

// A ring that grips has a row of teeth along each of its edges.
fn teeth(pen: Pen, ring: Ring) {
  count = deck_of(ring).stalls * 4
  pen.begin_path()
  for side in [-1.0, 1.0] {
    edge = F64(ring.lane) + side * (F64(ring_width / 2) - 30.0)
    (point, half) = (edge - side * tooth_size, tooth_size / 2.0 / edge)
    for i in 0..count {
      angle = tau * (F64(i) + 0.5) / F64(count)
      wedge(pen, polar(edge, angle - half), polar(point, angle), polar(edge, angle + half))
    }
  }

  pen.fill_style = deck_of(ring).marks
  pen.fill()
}

// Arrowheads point the way that a ring turns: one for the slowest ring, and three for the fastest.
// They lie between the stalls, and there are enough that the animals can't hide them all.
fn arrows(pen: Pen, carousel: Carousel, ring: Ring) {
  speed = carousel.speed(ring)
  heads = Ring.all.count(other => carousel.speed(other).abs() <= speed.abs())
  way = if speed < 0 { -1.0 } else { 1.0 }
  lane = F64(ring.lane)
  stalls = deck_of(ring).stalls
  pen.begin_path()
  for stall in 0..stalls {
    for head in 0..heads {
      along = arrow_spacing * (F64(head) - F64(heads - 1) / 2.0)
      angle = tau * (F64(stall) + 0.5) / F64(stalls) + along / lane
      (front, back) = (angle + way * 120.0 / lane, angle - way * 120.0 / lane)
      wedge(pen, polar(lane - 300.0, back), polar(lane, front), polar(lane + 300.0, back))
    }
  }

  brush.stroke(pen, deck_of(ring).marks, 110.0)
}

fn wedge(pen: Pen, from: Point, point: Point, to: Point) {
  pen.move_to(from.x, from.y)
  pen.line_to(point.x, point.y)
  pen.line_to(to.x, to.y)
}

fn lights(pen: Pen, radius: F64, count: Int) {
  hoop(pen, axle, radius, trim, 55.0)
  for i in 0..count {
    bulb = polar(radius, tau * F64(i) / F64(count))
    disc(pen, bulb, 140.0, "rgb(255 214 130 / 0.16)")
    disc(pen, bulb, 58.0, "#ffe6a8")
  }
}

// These fill the stalls that aren't near one of the round's empty animals.
fn taken_horses(pen: Pen, camera: Camera, round: Round, ring: Ring) {
  colors = deck_of(ring)
  horse = fixtures.outline(figures.taken_horse(colors.horses))
  for stall in 0..colors.stalls {
    home = Spot { radius: ring.lane, angle: stall * full_turn / colors.stalls }
    if round.rivals.any(rival => rival.mount.home.distance_to(home) < 2100) { continue }
    fixtures.figure(pen, camera, Fixture { ring, home }, horse)
  }
}

fn organ(pen: Pen) {
  radius = F64(organ_radius)
  disc(pen, axle, radius + 170.0, "rgb(0 0 0 / 0.3)")
  disc(pen, axle, radius, "#ecd9b8")
  stripes(pen, axle, radius, 8, "#b8324a")

  shade = pen.create_radial_gradient(0, 0, 0, 0, 0, radius)
  shade.add_color_stop(0.2, no_shade)
  shade.add_color_stop(1, deep_shade)
  brush.circle(pen, axle, radius)
  pen.fill_style = shade
  pen.fill()

  lights(pen, radius, 16)
  disc(pen, axle, 300.0, trim)
  disc(pen, Point { x: -70.0, y: -70.0 }, 110.0, cream)
}
