import ../rules/round { Round }
import ../rules/samples { duel, on_outer, walk_in }

expect Note { voice: :bell, pitch: 81 }.hertz() == 880.0

test "the waltz goes oom, pah, pah" {
  expect [24, 32, 40].map(tick => waltz_at(tick)[0].voice) == [Voice.bass, Voice.chord, Voice.chord]
  expect waltz_at(25) == [] and waltz_at(28) == []
}

test "a brass ring and a pole are each heard once, at their own tick" (tick: Tick) {
  round = Round { ..duel(60), poles: [on_outer(10)], brass: [on_outer(25)] }
  story = Story.of(round, walk_in(60, 20))
  for heard in [tick, 30, 47] {
    voices = notes_at(heard, story).map(note => note.voice)
    expect voices.has(:bell) == (heard == 30) and voices.has(:thud) == (heard == 47)
  }
}
