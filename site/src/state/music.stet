// While the music plays, this moves the clock on at every frame, and sounds the notes that it
// passes.
import ../sound/organ
import ../sound/tune
import ./playback
import ./progress
import ./session
import ./shown

tested claim 0.0 <= playback.time <= F64(progress.round.music)

task run_music {
  run while playback.is_playing

  var last_frame = await Window.next_frame()
  var unheard_tick = 0
  while playback.is_playing {
    now = await Window.next_frame()

    // A hidden tab gets no frames, so a long gap counts as a short one.
    playback.advance(min(now - last_frame, 250.0) / 1000.0, progress.round.music)
    if playback.showing == :own_run(:stopped) { session.finish_run() }

    while unheard_tick <= playback.tick {
      for note in tune.notes_at(unheard_tick, shown.story) { organ.play(note) }
      unheard_tick += 1
    }

    last_frame = now
  }
}
