// Paints the routes. Each step is put where it appears at its own tick, which is what bends a line
// into loops when the camera rides a ring.
import browser
import ../rules/carousel { Tick, ticks_per_second }
import ../rules/round { Round }
import ../rules/story { Story, Track }
import ./brush { Pen, cream, disc, hoop, ink, stroke }
import ./camera { Camera }

pub fn paint(pen: Pen, camera: Camera, round: Round, story: Story) {
  for i, track in story.rivals {
    rival_line(pen, camera, track, round.rivals[i].character.color)
  }

  if story.player.walked > 0 { player_line(pen, camera, story.player) }
}

fn trace(pen: Pen, camera: Camera, track: Track, from: Tick, to: Tick) {
  pen.begin_path()
  for tick in from..=to {
    point = camera.see(track.at(tick), tick)
    pen.line_to(point.x, point.y)
  }
}

fn dotted(pen: Pen, color: Str, width: F64) {
  pen.set_line_dash([1.0, width * 2.2])
  stroke(pen, color, width)
  pen.set_line_dash(List<F64>())
}

fn rival_line(pen: Pen, camera: Camera, track: Track, color: Str) {
  trace(pen, camera, track, 0, track.walked)
  dotted(pen, color, 105.0)
  end = camera.see(track.at(track.walked), track.walked)
  disc(pen, end, 170.0, ink)
  hoop(pen, end, 170.0, color, 80.0)
}

fn player_line(pen: Pen, camera: Camera, track: Track) {
  trace(pen, camera, track, 0, track.walked)
  stroke(pen, ink, 240.0)
  stroke(pen, cream, 140.0)

  // Each second is numbered, so that the eye can match the line with its bent twin.
  for tick in ticks_per_second..track.walked by ticks_per_second {
    mark = camera.see(track.at(tick), tick)
    disc(pen, mark, 290.0, ink)
    hoop(pen, mark, 290.0, cream, 50.0)
    brush.label(pen, mark, "{tick / ticks_per_second}", cream, size: 400.0)
  }

  tip = camera.see(track.at(track.walked), track.walked)
  disc(pen, tip, 290.0, ink)
  disc(pen, tip, 220.0, cream)
}
