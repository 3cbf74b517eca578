// Says in words how the player's dash ends.
import ./round { Round }
import ./story { Story, in_seconds }

pub fn ending(round: Round, story: Story) -> Text {
  arrival = story.player.seat
    else story.first_arrival
    else return "No empty animal comes by while you stand at the end of your line."

  rival = round.rivals[arrival.animal]
  name = rival.character.title
  lead = rival.route.ticks() - arrival.since
  reach = "You reach the {rival.character.animal.title} at {in_seconds(arrival.since)}"
  if lead == 0 { return "{reach}, just as {name} does, and ties go to you." }
  "{reach}, {in_seconds(lead.abs())} {if lead > 0 { "before" } else { "after" }} {name}."
}

pub fn tally(story: Story) -> Text {
  poles = story.player.bumps.size.with_noun("pole", "poles")
  "You grab {story.brass_count()} of {story.grabs.size} brass rings and hit {poles}."
}
