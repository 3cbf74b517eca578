import ./carousel { Fixture }
import ./round { Rival }
import ./route { Route }
import ./spot { Spot }
import ./samples {
  at, duel, first_try, gripping, gripping_duel, loose, on_outer, straight_to, told, walk_in,
}

const nothing_comes = "No empty animal comes by while you stand at the end of your line."

fn standing_at(spot: Spot, round: Round) -> Text {
  told(Round { ..round, start: spot }, Route(spot))
}

fn ending_of(degrees: Int, arrival: Tick) -> Text { told(duel(degrees), walk_in(degrees, arrival)) }

expect in_seconds(45) == "1.50s" and in_seconds(46) == "1.53s"

expect ending_of(60, 60) == "You reach the Unicorn at 2.00s, 1.00s before Zita."

expect ending_of(90, 90) == "You reach the Unicorn at 3.00s, just as Zita does, and ties go to you."

expect ending_of(90, 91) == "You reach the Unicorn at 3.03s, 0.03s after Zita."

// The Unicorn is 150° away as the player stops, and farther after that until Zita takes it.
expect ending_of(270, 60) == "You miss the Unicorn by 13.11 m."

// It still counts at the tick when she does.
expect ending_of(270, 90) == "You miss the Unicorn by 13.60 m."
expect ending_of(270, 91) == nothing_comes

// It's 30° short when she takes it, and then comes by with her on it.
expect ending_of(120, 60) == "You reach the Unicorn at 3.77s, 0.77s after Zita."

test "a miss is rounded up to a centimeter, and only counts the ring that the player is on" {
  (radius, words) = each(
    (8301, "You miss the Unicorn by 0.01 m."),
    (8310, "You miss the Unicorn by 0.01 m."),
    (8311, "You miss the Unicorn by 0.02 m."),
    (8400, "You miss the Unicorn by 0.10 m."),
    (8401, nothing_comes),
    (6201, "You miss the Unicorn by 0.10 m."),
    (6200, nothing_comes),
  )

  expect standing_at(at(radius, 60), duel(60)) == words
}

test "in round 5 there's nothing to miss on a ring that has no animal" {
  round = first_try(5)
  expect round.rivals[0].mount.ring == :outer
  expect told(round, straight_to(round, :inner, 90))
    == "No empty animal comes by while you stand at the end of your line."
}

test "the nearer of two animals is named, and of equals the first listed" {
  (degrees, animal) = each((29, "Unicorn"), (30, "Unicorn"), (31, "Zebra"))
  var round = gripping_duel(60)
  round.rivals.push(Rival { character: :otto, route: walk_in(120, 60), mount: on_outer(60) })
  expect standing_at(at(7300, degrees), round).starts_with("You miss the {animal} by")
}

test "an animal isn't missed while the player waits in the middle of their line" {
  var route = walk_in(70, 60)
  route.wait(40, gripping, 150)
  expect told(gripping_duel(70), route) == "You miss the Unicorn by 0.28 m."
  route.head_for(at(7300, 90), 150)
  expect told(gripping_duel(70), route) == nothing_comes
}

test "an animal isn't missed while the player is on the floor" {
  // The Unicorn is 10° behind as the player falls, and 11° ahead as they get up.
  round = Round { ..gripping_duel(70), poles: [Fixture { ring: :outer, home: at(6900, 10) }] }
  expect told(round, walk_in(70, 60)) == "You miss the Unicorn by 0.40 m."
}

// Adds a pole that floors a walk in at its last step but one, so that it stops 21 ticks late.
fn tripping(round: Round, arrival: Tick) -> Round {
  home = Spot { ..round.start, radius: 6950 }.turned(-100 * (arrival - 1))
  Round { ..round, poles: [Fixture { ring: :outer, home }] }
}

test "the poles are blamed after any kind of loss" {
  (carousel, degrees, arrival, words, sooner) = each(
    (loose, 95, 75, "You reach the Unicorn at 3.20s, 0.20s after Zita.", "2.93s"),
    (gripping, 66, 60, "You miss the Unicorn by 0.91 m.", "2.00s"),
    (gripping, 86, 80, nothing_comes, "2.67s"),
  )

  round = tripping(Round { ..duel(degrees), carousel }, arrival)
  expect told(round, walk_in(degrees, arrival))
    == "{words} Without the poles, you'd reach the Unicorn at {sooner}."
}

test "in round 4 the poles are blamed for a line that would win without them" {
  round = first_try(4)
  route = straight_to(round, :middle, 50)
  player = Story.of(round, route).player
  expect route.ticks() == 63 and in_seconds(player.walked) == "3.50s"
  expect player.bumps.map(tick => in_seconds(tick)) == ["1.73s", "2.53s"]
  expect told(round, route)
    == "You miss the Zebra by 5.16 m. Without the poles, you'd reach the Zebra at 2.10s."
}

test "the poles aren't blamed for delaying a win" {
  expect told(tripping(duel(80), 60), walk_in(80, 60))
    == "You reach the Unicorn at 2.70s, 0.30s before Zita."
}

test "the tally counts rings and poles" {
  round = Round { ..duel(60), poles: [on_outer(10)], brass: [on_outer(60), on_outer(25)] }
  story = Story.of(round, walk_in(60, 20))
  expect tally(story, 29) == "You grab 0 of 2 brass rings and hit 0 poles."
  expect tally(story, 30) == "You grab 1 of 2 brass rings and hit 0 poles."
  expect tally(story, 47) == "You grab 1 of 2 brass rings and hit 1 pole."
}
