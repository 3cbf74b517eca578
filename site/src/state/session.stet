// Brings the round and the player's line together into what the page shows.
import ../paint/picture { Scene }
import ../rules/route { Route }
import ../rules/story { Story }
import ./playback
import ./progress
import ./sketch

// What the rivals do if the player stays out of their way.
live undisturbed = Story.of(progress.round, Route(progress.round.start))

live is_revealed = playback.phase != :planning

pub live story = if @is_revealed {
  Story.of(progress.round, sketch.route)
} else {
  @undisturbed.with_plan(sketch.route)
}

pub live scene = Scene { round: progress.round, story: @story, time: playback.time }

// One button leads through the whole game. These are its label, and whether it can be pressed.
pub live next_step = if playback.phase == :finished { "Try again" } else { "Start the music" }
pub live can_go_on = playback.phase != :running and not sketch.is_blank

pub fn go_on() {
  if not @can_go_on { return }
  sketch.finish_stroke()
  if playback.phase == :planning { playback.start() } else { playback.plan() }
}

task run_music {
  run while playback.phase == :running

  var last_frame = await Window.next_frame()
  while playback.phase == :running {
    now = await Window.next_frame()

    // A hidden tab gets no frames, so a long gap counts as a short one.
    playback.advance(min(now - last_frame, 250.0) / 1000.0, progress.round.music)
    last_frame = now
  }
}
