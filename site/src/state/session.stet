// The turns that a game takes, each of which changes several parts of the state together.
import ./dialogs
import ./lookout
import ./playback
import ./progress
import ./sketch

// The player's own music has stopped.
pub fn finish_run() {
  progress.settle(sketch.route)
  lookout.remember()
}

// Goes on to the next round after a win, or to another try after a loss.
pub fn leave_round() {
  was_won = progress.current.stage == :won
  progress.go_on()
  playback.show(:plan)
  if was_won { sketch.start_over() }
}

pub fn start_game(seed: Int) {
  dialogs.show_scorecard(false)
  progress.start_game(seed)
  playback.show(:plan)
  sketch.start_over()
}
