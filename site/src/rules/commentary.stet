// Puts into words a time, which rings grip, how the player's dash ends, and what a loss leads to.
import ./carousel { Carousel, Tick, ticks_per_second }
import ./retry { head_start_ticks }
import ./round { Round }
import ./story { Story }

pub const head_start = "{(F64(head_start_ticks) / F64(ticks_per_second)).to_fixed(1)}s head start"

pub fn grip(carousel: Carousel) -> Text {
  names = carousel.gripping.map(ring => ring.name)
  last = names.last() else return "No ring grips yet."
  if names.size == 1 { return "The {last} ring grips." }
  "The {names[..names.size - 1].join(", ")} and {last} rings grip."
}

pub fn ending(round: Round, story: Story) -> Text {
  told = outcome(round, story)
  seat = story.seat_without_poles else return told
  animal = round.rivals[seat.animal].character.animal.title
  "{told} Without the poles, you'd reach the {animal} at {in_seconds(seat.since)}."
}

fn outcome(round: Round, story: Story) -> Text {
  if story.player.seat is some(seat) { return race(round, seat.animal, seat.since) }
  if story.first_arrival is some(arrival) { return race(round, arrival.animal, arrival.tick) }
  miss = story.miss else return "No empty animal comes by while you stand at the end of your line."
  "You miss the {round.rivals[miss.animal].character.animal.title} by {in_meters(miss.gap)}."
}

fn race(round: Round, animal: Size, arrival: Tick) -> Text {
  rival = round.rivals[animal]
  name = rival.character.title
  lead = rival.route.ticks() - arrival
  reach = "You reach the {rival.character.animal.title} at {in_seconds(arrival)}"
  if lead == 0 { return "{reach}, just as {name} does, and ties go to you." }
  "{reach}, {in_seconds(lead.abs())} {if lead > 0 { "before" } else { "after" }} {name}."
}

// There are two decimals, so that no two ticks look like a tie.
pub fn in_seconds(ticks: Int) -> Text { "{(F64(ticks) / F64(ticks_per_second)).to_fixed(2)}s" }

// This rounds up to a centimeter, so that no miss looks like none.
fn in_meters(millimeters: Int) -> Text {
  centimeters = millimeters.ceil_div(10)
  "{centimeters / 100}.{(centimeters % 100).zero_pad(2)} m"
}

// Counts what has happened up to and including the tick `until`.
pub fn tally(story: Story, until: Tick) -> Text {
  brass = story.grabs.count(grab => grab is some(tick) and tick <= until)
  poles = story.player.bumps.count(tick => tick <= until).with_noun("pole", "poles")
  "You grab {brass} of {story.grabs.size} brass rings and hit {poles}."
}

pub fn lost_ticket(tickets_left: Int) -> Text {
  if tickets_left == 0 { return "You lose a ticket." }
  "You lose a ticket. Next try, you get a {head_start}."
}
