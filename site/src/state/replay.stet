// Once a round can't be tried again, the player can watch its perfect dash, and come back from it.
import ./lookout
import ./playback
import ./progress

pub live can_watch = progress.current.stage == :won or progress.current.is_over()
pub live can_go_back = playback.showing == :perfect_dash(:stopped)

// The dash is only shown once the round has been counted, so it can't be counted in its place.
tested claim if playback.showing is :perfect_dash(_) { progress.current.stage != :open }

pub fn watch() {
  if @can_watch and not playback.is_playing { playback.show(:perfect_dash(:playing)) }
}

pub fn go_back() {
  if not @can_go_back { return }
  playback.show(:own_run(:stopped), from: progress.round.music)
  lookout.restore()
}
