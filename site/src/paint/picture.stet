// Paints one view of the fairground. Both views are given the same Scene.
import browser
import ../rules/carousel { Viewpoint }
import ../rules/round { Round }
import ../rules/story { Story }
import ./brush { Pen }
import ./camera { Camera, horizon }
import ./fixtures
import ./lines
import ./people
import ./scenery

pub data Scene { round: Round, story: Story, time: F64 }

// `size` is the canvas's width and height, in its own pixels.
pub fn paint(pen: Pen, size: F64, scene: Scene, viewpoint: Viewpoint) {
  scale = size / (2.0 * horizon)
  pen.set_transform(scale, 0, 0, scale, size / 2.0, size / 2.0)
  pen.clear_rect(-horizon, -horizon, 2.0 * horizon, 2.0 * horizon)
  pen.line_cap = :round
  pen.line_join = :round

  camera = Camera { carousel: scene.round.carousel, viewpoint, time: scene.time }
  scenery.paint(pen, camera, scene.round)
  fixtures.paint(pen, camera, scene.round)
  lines.paint(pen, camera, scene.round, scene.story)
  people.paint(pen, camera, scene.round, scene.story)
}
