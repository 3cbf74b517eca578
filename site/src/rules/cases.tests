// Worked examples from real carousels, which is number 7 unless another is named.
import ./carousel { Ring }
import ./commentary
import ./round { Round }
import ./route { Route }
import ./samples { at, game_in_round }
import ./spot { Spot }
import ./story { Story, in_seconds }

fn round_number(number: Int) -> Round { game_in_round(number).deal.round }

fn straight_in(round: Round, ring: Ring) -> Route {
  var route = Route(round.start)
  route.head_for(at(ring.lane, 90), round.music)
  route
}

fn told(round: Round, route: Route) -> Text { commentary.ending(round, Story.of(round, route)) }

test "in round 1 nobody is carried" {
  round = round_number(1)
  route = straight_in(round, :middle)
  expect told(round, route) == "You reach the Zebra at 3.73s, 0.77s before Otto."
  expect Story.of(round, route).player.at(112) == at(5100, 90)
}

test "in round 2 the outer ring still brings an animal, and the inner ring doesn't" {
  round = round_number(2)
  expect told(round, straight_in(round, :outer)).starts_with("You reach the Unicorn at 3.40s")

  route = straight_in(round, :inner)
  player = Story.of(round, route).player
  expect player.bumps.map(tick => in_seconds(tick)) == ["0.53s", "2.63s"]
  expect in_seconds(player.walked) == "3.53s"
  expect told(round, route) == "You miss the Zebra by 2.33 m."
}

test "a Wait on a border goes with the ring inside it, and one on the boardwalk goes nowhere" {
  (number, radius, angle) = each((2, 4000, 9000 - 1404), (2, 4001, 9000), (5, 9300, 9000))
  round = round_number(number)
  var route = Route(at(radius, 90))
  route.pause(6, round.carousel, round.music)
  expect route.ticks() == 6 and route.tip() == Spot { radius, angle }
}

test "in round 3 someone who stops on the inner lane keeps to their spot of it" {
  round = round_number(3)
  route = straight_in(round, :inner)
  player = Story.of(round, route).player
  expect in_seconds(player.walked) == "2.13s" and player.at(64) == at(2900, 90)
  expect player.at(94) == Spot { radius: 2900, angle: 1680 }
  expect round.carousel.seen_from(:riding(:inner), player.at(94), 94)
    == round.carousel.seen_from(:riding(:inner), player.at(64), 64)
  expect told(round, route) == "You miss the Stag by 0.45 m."
}

test "in round 3 waiting on the middle lane gets no nearer, but walking back along it does" {
  round = round_number(3)
  var route = straight_in(round, :middle)
  expect route.ticks() == 42 and told(round, route) == "You miss the Unicorn by 1.89 m."

  for _ in 0..5 { route.pause(6, round.carousel, round.music) }
  expect route.ticks() == 72 and route.tip() == Spot { radius: 5100, angle: 13_290 }
  expect told(round, route) == "You miss the Unicorn by 1.89 m."

  route.head_for(at(5100, 120), round.music)
  expect route.ticks() == 72 + 11
  expect told(round, route) == "You reach the Unicorn at 2.77s, 1.10s before Zita."
}

test "in round 4 the poles are blamed for a line that would win without them" {
  round = round_number(4)
  var route = Route(round.start)
  route.head_for(at(5100, 50), round.music)
  player = Story.of(round, route).player
  expect route.ticks() == 63 and in_seconds(player.walked) == "3.50s"
  expect player.bumps.map(tick => in_seconds(tick)) == ["1.73s", "2.53s"]
  expect told(round, route)
    == "You miss the Zebra by 5.16 m. Without the poles, you'd reach the Zebra at 2.10s."
}

test "in round 5 there's nothing to miss on a ring that has no animal" {
  round = round_number(5)
  expect round.rivals[0].mount.ring == :outer
  expect told(round, straight_in(round, :inner))
    == "No empty animal comes by while you stand at the end of your line."
}

test "on carousel 17 a robbed rival is carried along, and so can't rob another" {
  var game = game_in_round(2, carousel: 17)
  round = game.deal.round
  story = Story.of(round, game.deal.perfect_dash)
  expect told(round, game.deal.perfect_dash).starts_with("You reach the Unicorn at 3.57s")

  stag = round.rivals.find_where(rival => rival.character == :felix) else panic("Felix is in")
  expect story.rider_of(stag, round) == ("Felix", 167)
  unicorn = round.carousel.place(round.rivals[0].mount, round.music)
  expect story.rivals[0].at(round.music).distance_to(unicorn) < 100

  game.settle(game.deal.perfect_dash)
  expect game.wins[1].left_standing == :zita
}
