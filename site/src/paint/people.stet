// Paints the walkers, each as a hat on a pair of shoulders until they climb into a saddle.
import browser
import math { pi, tau }
import ../rules/round { Round }
import ../rules/spot { Point }
import ../rules/story { Story, Track }
import ./brush { Pen, cream, disc, hoop, ink }
import ./camera { Camera }
import ./figures
import ./fixtures

const players_hat: Literal = "#ffffff"
const hatband = brush.thinned(ink, 0.55)

pub fn paint(pen: Pen, camera: Camera, round: Round, story: Story) {
  for i, track in story.rivals {
    character = round.rivals[i].character
    person(pen, camera, round, track, character.title, character.color)
  }

  person(pen, camera, round, story.player, "You", players_hat)
}

fn person(pen: Pen, camera: Camera, round: Round, track: Track, name: Str, color: Literal) {
  center = camera.walker(track)
  if track.seat is some(seat) and seat.since <= camera.tick() {
    shapes = figures.rider(ink, bulk: 8.0) + figures.rider(color, bulk: 3.0)
    fixtures.figure(pen, camera, round.rivals[seat.animal].mount, fixtures.outline(shapes))
    name_tag(pen, center, name, color, 1280.0)
  } else {
    brush.placed(pen, center, heading(camera, track), () => body(pen, color, swing(camera, track)))
    name_tag(pen, center, name, color, 820.0)
  }
}

// Near the top of the picture a name goes underneath, where it can't be cut off.
fn name_tag(pen: Pen, center: Point, name: Str, color: Str, distance: F64) {
  side = if center.y < -6000.0 { 1.0 } else { -1.0 }
  brush.label(pen, center + Point { y: side * distance }, name, color)
}

// People face the way that they last moved over the ground, and at first they face the organ.
fn heading(camera: Camera, track: Track) -> F64 {
  for tick in reverse 0..=camera.tick() {
    step = track.at(tick + 1).point() - track.at(tick).point()
    if step.length() > 0.0 { return brush.bearing(step) + camera.ground_angle() }
  }

  brush.bearing(track.at(0).point()) + pi + camera.ground_angle()
}

// How far the left foot is ahead. Someone who's being carried keeps their feet still.
fn swing(camera: Camera, track: Track) -> F64 {
  tick = camera.tick()
  (here, next) = (track.at(tick), track.at(tick + 1))
  is_walking = tick < track.walked and next != here and next != camera.carousel.carry(here)
  if is_walking { 380.0 * (camera.time * 0.6).sin() } else { 0.0 }
}

fn body(pen: Pen, color: Str, stride: F64) {
  disc(pen, Point { x: stride, y: -170.0 }, 140.0, cream)
  disc(pen, Point { x: -stride, y: 170.0 }, 140.0, cream)
  pen.begin_path()
  pen.ellipse(0, 0, 250, 520, -stride / 1500.0, 0, tau)
  brush.stroke(pen, ink, 120.0)
  pen.fill_style = color
  pen.fill()
  disc(pen, Point {}, 385.0, ink)
  disc(pen, Point {}, 330.0, color)
  hoop(pen, Point {}, 200.0, hatband, 60.0)
}
