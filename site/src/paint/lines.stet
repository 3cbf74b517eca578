// Paints the routes. Each step is put where it appears at its own tick, which is what bends a line
// into loops when the camera rides a ring.
import browser
import ../rules/carousel { Tick, ticks_per_second }
import ../rules/spot { full_turn }
import ../rules/story { Track }
import ./brush { Pen, cream, dashed, disc, hoop, ink, stroke }
import ./camera { Camera }

fn trace(pen: Pen, camera: Camera, track: Track, from: Tick, to: Tick) {
  pen.begin_path()
  for tick in from..=to {
    point = camera.see(track.at(tick), tick)
    pen.line_to(point.x, point.y)
  }
}

pub fn rival(pen: Pen, camera: Camera, track: Track, color: Str) {
  trace(pen, camera, track, 0, track.walked)
  dashed(pen, 1.0, () => stroke(pen, color, 105.0))
  end = camera.see(track.at(track.walked), track.walked)
  disc(pen, end, 170.0, ink)
  hoop(pen, end, 170.0, color, 80.0)
}

// Someone who stands at the tip of their line goes on moving in any view that doesn't turn as they
// do, and meets what's in the way until they sit or the music stops.
pub fn player_and_wait(pen: Pen, camera: Camera, track: Track) {
  if track.walked == 0 { return }
  until = track.seat?.since else (track.spots.size - 1)
  last = if camera.viewpoint == :above { end_of_lap(camera, track, until) } else { until }
  trace(pen, camera, track, track.walked, last)
  dashed(pen, 200.0, () => stroke(pen, cream, 70.0))
  player(pen, camera, track)
}

// A second lap would show nothing new, and would fill in the gaps between the first one's dashes.
fn end_of_lap(camera: Camera, track: Track, until: Tick) -> Tick {
  var turned = 0
  for tick in track.walked..until {
    if track.at(tick + 1) != track.at(tick) {
      turned += camera.carousel.drift(track.at(tick)).abs()
    }

    if turned > full_turn { return tick }
  }

  until
}

fn player(pen: Pen, camera: Camera, track: Track) {
  trace(pen, camera, track, 0, track.walked)
  stroke(pen, ink, 240.0)
  stroke(pen, cream, 140.0)

  // Each second is numbered, so that the eye can match the line with its bent twin.
  for tick in ticks_per_second..track.walked by ticks_per_second {
    mark = camera.see(track.at(tick), tick)
    disc(pen, mark, 290.0, ink)
    hoop(pen, mark, 290.0, cream, 50.0)
    brush.label(pen, mark, "{tick / ticks_per_second}", cream, size: 400.0)
  }

  tip = camera.see(track.at(track.walked), track.walked)
  disc(pen, tip, 290.0, ink)
  disc(pen, tip, 220.0, cream)
}
