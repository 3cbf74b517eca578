// Brings the round and the line that's on show together into what the pictures and the words tell.
import ../paint/picture { Scene }
import ../rules/route { Route }
import ../rules/story { Story }
import ./playback
import ./progress
import ./sketch

pub live line = if playback.showing is :perfect_dash(_) {
  progress.current.deal.perfect_dash
} else {
  sketch.route
}

// What the rivals do if the player stays out of their way.
live undisturbed = Story.of(progress.round, Route(progress.round.start))

pub live is_revealed =
  playback.showing != :plan or (progress.current.is_foretold() and not sketch.is_blank)

pub live story = if @is_revealed {
  Story.of(progress.round, @line)
} else {
  @undisturbed.with_plan(@line, progress.round.carousel)
}

pub live scene = Scene {
  round: progress.round,
  story: @story,
  time: playback.time,
  is_revealed: @is_revealed,
}

// The page counts a round as won just when it has shown the player getting a seat.
tested claim if playback.showing == :own_run(:stopped) {
  progress.current.stage == if @story.player.seat is none { :lost } else { :won }
}
