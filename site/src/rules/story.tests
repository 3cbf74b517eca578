import ./samples { at, duel, gripping, gripping_duel, loose, on_outer, walk_in }

test "a plan follows the line, and doesn't say how it ends" {
  round = Round { ..duel(60), poles: [on_outer(10)], brass: [on_outer(25)] }
  plan = Story.of(round, Route(round.start)).with_plan(walk_in(60, 20), loose)
  expect plan.player.walked == 20 and plan.player.at(10) == at(8300, 60)
  expect plan.player.bumps == [] and plan.grabs == [none]
  expect plan.rivals[0].walked == 90

  story = Story.of(round, walk_in(60, 20))
  expect story.player.spots == plan.player.spots and story.player.walked == 20
  expect story.player.bumps == [47] and story.grabs == [some(30)]
}

// The dashed circles and the pin on the timeline go by this tick. The animal comes by at 53.
test "a line runs to the end of its last wait, unless the player has sat by then" {
  (wait, walked) = each((12, 32), (60, 53))
  var route = walk_in(60, 20)
  route.wait(wait, loose, 150)
  expect Story.of(duel(60), route).player.walked == walked
}

test "a plan on a gripping ring is carried on until the music stops, even past a seat" {
  round = gripping_duel(60)
  plan = Story.of(round, Route(round.start)).with_plan(walk_in(60, 20), gripping)
  expect plan.player.walked == 20 and plan.player.at(150) == at(7300, 190)
}
