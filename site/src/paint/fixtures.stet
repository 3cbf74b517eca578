// Paints the things that ride on the rings: empty animals, poles and brass rings.
import browser
import math { pi }
import ../rules/carousel { Fixture }
import ../rules/round { Rival, Round, animal_reach, brass_reach, pole_reach }
import ../rules/spot { Point }
import ../rules/story { Story }
import ./brush { Pen, cream, dashed, disc, faded, gold, hoop, ink, red }
import ./camera { Camera }
import ./figures { Shape }

const figure_scale = 17.0
const animal_halo = brush.thinned(ink, 0.6)
const ghost_halo = brush.thinned(ink, 0.45)

// Each has a halo that's as wide as its reach, so a line touches it just where it looks to.
pub fn paint(pen: Pen, camera: Camera, round: Round, story: Story) {
  for rival in round.rivals { animal(pen, camera, rival) }
  for fixture in round.poles { pole(pen, camera.fixture(fixture)) }
  for fixture in story.brass_left(round, camera.tick()) { brass_ring(pen, camera.fixture(fixture)) }
}

// An animal has no ghost once it's too late to beat its rival.
pub fn paint_ghosts(pen: Pen, camera: Camera, round: Round, story: Story) {
  for rival in round.rivals {
    if rival.route.ticks() < camera.tick() { continue }
    center = camera.fixture(rival.mount)
    disc(pen, center, F64(animal_reach), ghost_halo)
    faded(
      pen,
      0.8,
      () => figure(pen, camera, rival.mount, outline(figures.animal_of(rival.character))),
    )
    dashed(pen, 220.0, () => hoop(pen, center, F64(animal_reach), rival.character.color, 70.0))
  }

  for fixture in story.brass_left(round, camera.tick()) {
    center = camera.fixture(fixture)
    faded(pen, 0.9, () => hoop(pen, center, 310.0, gold, 150.0))
    dashed(pen, 180.0, () => hoop(pen, center, F64(brass_reach), gold, 70.0))
  }
}

fn animal(pen: Pen, camera: Camera, rival: Rival) {
  center = camera.fixture(rival.mount)
  disc(pen, center, F64(animal_reach), animal_halo)
  hoop(pen, center, F64(animal_reach), rival.character.color, 55.0)
  figure(pen, camera, rival.mount, outline(figures.animal_of(rival.character)))
}

// Reading a path is slow, so a figure that's painted many times is only outlined once.
pub type Outline = (Path2D, Shape)

pub fn outline(shapes: [Shape]) -> List<Outline> {
  shapes.map(shape => (Path2D(shape.path), shape))
}

// A figure has its feet toward the axle, and faces the way that its ring turns.
pub fn figure(pen: Pen, camera: Camera, fixture: Fixture, outlines: [Outline]) {
  center = camera.fixture(fixture)
  facing = if camera.carousel.speed(fixture.ring) < 0 { -1.0 } else { 1.0 }
  brush.placed(pen, center, brush.bearing(center) + pi / 2.0, () => {
    pen.scale(facing * figure_scale, figure_scale)
    pen.translate(2, 7)
    for (path, shape) in outlines {
      if shape.width > 0.0 {
        pen.stroke_style = shape.color
        pen.line_width = shape.width
        pen.stroke(path)
      } else {
        pen.fill_style = shape.color
        pen.fill(path)
      }
    }
  })
}

fn pole(pen: Pen, center: Point) {
  faded(pen, 0.35, () => disc(pen, center, F64(pole_reach), red))
  disc(pen, center, 300.0, ink)
  disc(pen, center, 255.0, cream)
  brush.stripes(pen, center, 255.0, 4, red)
  disc(pen, center, 100.0, red)
}

fn brass_ring(pen: Pen, center: Point) {
  faded(pen, 0.22, () => disc(pen, center, F64(brass_reach), gold))
  hoop(pen, center, 310.0, "#6b4308", 230.0)
  hoop(pen, center, 310.0, gold, 150.0)
  pen.begin_path()
  pen.arc(center.x, center.y, 310.0, 1.1 * pi, 1.45 * pi)
  brush.stroke(pen, cream, 70.0)
}
