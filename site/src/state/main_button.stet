// The one button that leads through the whole game.
import ../sound/organ
import ./dialogs
import ./playback
import ./progress
import ./session
import ./sketch

pub live label = match progress.current.stage {
  :open => "Start the music"
  _ if progress.current.is_over() => "See your scorecard"
  :won => "Next round"
  :lost => "Try again"
}

pub live can_press = not playback.is_playing and not sketch.is_blank

pub action press() {
  skip if running

  if not @can_press { return }
  sketch.finish_stroke()
  organ.wake()
  if playback.showing == :plan {
    playback.show(:own_run(:playing))
  } else if progress.current.is_over() {
    dialogs.show_scorecard(true)
  } else {
    session.leave_round()
  }

  // Without this pause, a double click on "Try again" would run the losing line a second time.
  await sleep(500ms)
}
