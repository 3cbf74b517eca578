import ./samples { duel, on_outer, walk_in }

fn ending_of(degrees: Int, arrival: Tick) -> Text {
  ending(duel(degrees), Story.of(duel(degrees), walk_in(degrees, arrival)))
}

expect ending_of(60, 60) == "You reach the Unicorn at 2.00s, 1.00s before Zita."

expect ending_of(90, 90) == "You reach the Unicorn at 3.00s, just as Zita does, and ties go to you."

expect ending_of(90, 91) == "You reach the Unicorn at 3.03s, 0.03s after Zita."
expect ending_of(270, 60) == "No empty animal comes by while you stand at the end of your line."

test "the tally counts rings and poles" {
  round = Round { ..duel(60), poles: [on_outer(10)], brass: [on_outer(60), on_outer(25)] }
  story = Story.of(round, walk_in(60, 20))
  expect tally(story, 29) == "You grab 0 of 2 brass rings and hit 0 poles."
  expect tally(story, 30) == "You grab 1 of 2 brass rings and hit 0 poles."
  expect tally(story, 47) == "You grab 1 of 2 brass rings and hit 1 pole."
}
