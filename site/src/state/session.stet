// Brings the round and the player's line together into what the page shows.
import ../paint/picture { Scene }
import ../rules/route { Route }
import ../rules/story { Story }
import ../sound/organ
import ../sound/tune
import ./dialogs
import ./lookout
import ./playback
import ./progress
import ./sketch

// Once a round can't be tried again, the pictures can show the dash that it was built around.
pub live can_show_perfect_dash = progress.current.stage == :won or progress.current.is_over()
pub live can_go_back = playback.showing == :perfect_dash(:stopped)

// The ring that the second picture was riding when the player's own music stopped.
var ring_at_the_end = lookout.ring

pub live shown_line = if playback.showing is :perfect_dash(_) {
  progress.current.deal.perfect_dash
} else {
  sketch.route
}

// What the rivals do if the player stays out of their way.
live undisturbed = Story.of(progress.round, Route(progress.round.start))

pub live is_revealed =
  playback.showing != :plan or (progress.current.is_foretold() and not sketch.is_blank)

pub live story = if @is_revealed {
  Story.of(progress.round, @shown_line)
} else {
  @undisturbed.with_plan(@shown_line, progress.round.carousel)
}

pub live scene = Scene {
  round: progress.round,
  story: @story,
  time: playback.time,
  is_revealed: @is_revealed,
}

// The rules are proved of any line in any round. These check that the page gives them the right
// ones.
tested claim sketch.route.start() == progress.round.start
tested claim sketch.route.ticks() <= progress.round.music
tested claim 0.0 <= playback.time <= F64(progress.round.music)

tested claim every step in 1..=sketch.route.ticks() {
  if sketch.route.waits[step] {
    sketch.route.spots[step] == progress.round.carousel.carry(sketch.route.spots[step - 1])
  }
}

tested claim if playback.showing == :own_run(:stopped) {
  progress.current.stage == if @story.player.seat is none { :lost } else { :won }
}

// The dash is only shown once the round has been counted, so it can't be counted in its place.
tested claim if playback.showing is :perfect_dash(_) { progress.current.stage != :open }

// One button leads through the whole game. These are its label, and whether it can be pressed.
pub live next_step = match progress.current.stage {
  :open => "Start the music"
  _ if progress.current.is_over() => "See your scorecard"
  :won => "Next round"
  :lost => "Try again"
}

pub live can_go_on = not playback.is_playing and not sketch.is_blank

pub action go_on() {
  skip if running

  if not @can_go_on { return }
  sketch.finish_stroke()
  organ.wake()
  if playback.showing == :plan {
    playback.show(:own_run(:playing))
  } else if progress.current.is_over() {
    dialogs.show_scorecard(true)
  } else {
    leave_round()
  }

  // Without this pause, a double click on "Try again" would run the losing line a second time.
  await sleep(500ms)
}

fn leave_round() {
  was_won = progress.current.stage == :won
  progress.go_on()
  playback.show(:plan)
  if was_won { sketch.start_over() }
}

pub fn show_perfect_dash() {
  if not @can_show_perfect_dash or playback.is_playing { return }
  playback.show(:perfect_dash(:playing))
}

pub fn back_to_own_run() {
  if not @can_go_back { return }
  playback.show(:own_run(:stopped), from: progress.round.music)
  lookout.choose(@ring_at_the_end)
}

pub fn start_game(seed: Int) {
  dialogs.show_scorecard(false)
  progress.start_game(seed)
  playback.show(:plan)
  sketch.start_over()
}

task run_music {
  run while playback.is_playing

  var last_frame = await Window.next_frame()
  var unheard_tick = 0
  while playback.is_playing {
    now = await Window.next_frame()

    // A hidden tab gets no frames, so a long gap counts as a short one.
    playback.advance(min(now - last_frame, 250.0) / 1000.0, progress.round.music)
    if playback.showing == :own_run(:stopped) {
      progress.settle(sketch.route)
      @ring_at_the_end = lookout.ring
    }

    while unheard_tick <= playback.tick {
      for note in tune.notes_at(unheard_tick, @story) { organ.play(note) }
      unheard_tick += 1
    }

    last_frame = now
  }
}
