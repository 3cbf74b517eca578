// Brings the round and the player's line together into what the page shows.
import ../paint/picture { Scene }
import ../rules/route { Route }
import ../rules/story { Story }
import ./progress
import ./sketch

// What the rivals do if the player stays out of their way.
live undisturbed = Story.of(progress.round, Route(progress.round.start))

pub live story = @undisturbed.with_plan(sketch.route)
pub live scene = Scene { round: progress.round, story: @story, time: 0.0 }
