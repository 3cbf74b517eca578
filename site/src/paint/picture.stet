// Paints one view of the fairground. Both views are given the same Scene.
import browser
import ../rules/carousel { Ring, Viewpoint }
import ../rules/round { Round }
import ../rules/story { Story }
import ./brush { Pen }
import ./camera { Camera, horizon }
import ./effects
import ./fixtures
import ./lines
import ./people
import ./scenery

pub data Scene {
  round: Round,
  story: Story,
  time: F64,
  // This is false while the story is only a plan, which doesn't say how the dash ends.
  is_revealed: Bool,
}

// `size` is the canvas's width and height, in its own pixels.
pub fn paint(pen: Pen, size: F64, scene: Scene, viewpoint: Viewpoint) {
  scale = size / (2.0 * horizon)
  pen.set_transform(scale, 0, 0, scale, size / 2.0, size / 2.0)
  pen.clear_rect(-horizon, -horizon, 2.0 * horizon, 2.0 * horizon)
  pen.line_cap = :round
  pen.line_join = :round

  camera = Camera { carousel: scene.round.carousel, viewpoint, time: scene.time }
  scenery.paint(pen, camera, scene.round)
  match viewpoint {
    :above => plans_from_above(pen, camera, scene)
    :riding(ring) => plans_from_ring(pen, camera, scene, ring)
  }

  effects.paint_marks(pen, camera, scene.story)
  if scene.is_revealed {
    effects.paint_spotlight(pen, camera, scene.round, scene.story)
  }

  people.paint(pen, camera, scene.round, scene.story)
  effects.paint_bursts(pen, camera, scene.round, scene.story)
}

// In the still picture, ghosts show where things will be when the player reaches the line's tip.
fn plans_from_above(pen: Pen, camera: Camera, scene: Scene) {
  for i, rival in scene.round.rivals {
    lines.rival(pen, camera, scene.story.rivals[i], rival.character.color)
  }

  arrival = scene.story.player.walked
  has_ghosts = scene.time == 0.0 and arrival > 0
  brush.faded(
    pen,
    if has_ghosts { 0.4 } else { 1.0 },
    () => fixtures.paint(pen, camera, scene.round, scene.story),
  )
  if has_ghosts {
    fixtures.paint_ghosts(pen, Camera { ..camera, time: F64(arrival) }, scene.round, scene.story)
  }

  lines.player_and_wait(pen, camera, scene.story.player)
}

// Only the chosen ring stands still, so a bent line says nothing about what it crosses on the
// others. They're dimmed, and so are the lines that cross them or are bound for them.
fn plans_from_ring(pen: Pen, camera: Camera, scene: Scene, ring: Ring) {
  fixtures.paint(pen, camera, scene.round, scene.story)
  scenery.dim_all_but(pen, camera, ring)
  for i, rival in scene.round.rivals {
    brush.faded(pen, if rival.mount.ring == ring { 1.0 } else { 0.3 }, () => {
      lines.rival(pen, camera, scene.story.rivals[i], rival.character.color)
    })
  }

  brush.faded(pen, 0.55, () => lines.player_and_wait(pen, camera, scene.story.player))
  scenery.only_on(pen, ring, () => lines.player_and_wait(pen, camera, scene.story.player))
}
