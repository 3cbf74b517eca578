// Worked examples from real carousels, which is number 7 unless another is named.
import ./game { Game }
import ./round { Round }
import ./route { Route }
import ./samples { at, game_in_round, straight_to, told }
import ./spot { Spot }
import ./story { Story, in_seconds }

fn round_number(number: Int) -> Round { game_in_round(number).deal.round }

test "in round 1 nobody is carried" {
  round = round_number(1)
  route = straight_to(round, :middle, 90)
  expect told(round, route) == "You reach the Zebra at 3.73s, 0.77s before Otto."
  expect Story.of(round, route).player.at(112) == at(5100, 90)
}

test "in round 2 the outer ring still brings an animal, and the inner ring doesn't" {
  round = round_number(2)
  expect told(round, straight_to(round, :outer, 90)).starts_with("You reach the Unicorn at 3.40s")

  route = straight_to(round, :inner, 90)
  player = Story.of(round, route).player
  expect player.bumps.map(tick => in_seconds(tick)) == ["0.53s", "2.63s"]
  expect in_seconds(player.walked) == "3.53s"
  expect told(round, route) == "You miss the Zebra by 2.33 m."
}

test "a Wait on a border goes with the ring inside it, and one on the boardwalk goes nowhere" {
  (number, radius, angle) = each((2, 4000, 9000 - 1404), (2, 4001, 9000), (5, 9300, 9000))
  round = round_number(number)
  var route = Route(at(radius, 90))
  route.pause(6, round.carousel, round.music)
  expect route.ticks() == 6 and route.tip() == Spot { radius, angle }
}

test "in round 3 someone who stops on the inner lane keeps to their spot of it" {
  round = round_number(3)
  route = straight_to(round, :inner, 90)
  player = Story.of(round, route).player
  expect in_seconds(player.walked) == "2.13s" and player.at(64) == at(2900, 90)
  expect player.at(94) == Spot { radius: 2900, angle: 1680 }
  expect round.carousel.seen_from(:riding(:inner), player.at(94), 94)
    == round.carousel.seen_from(:riding(:inner), player.at(64), 64)
  expect told(round, route) == "You miss the Stag by 0.45 m."
}

test "in round 3 waiting on the middle lane gets no nearer, but walking back along it does" {
  round = round_number(3)
  var route = straight_to(round, :middle, 90)
  expect route.ticks() == 42 and told(round, route) == "You miss the Unicorn by 1.89 m."

  for _ in 0..5 { route.pause(6, round.carousel, round.music) }
  expect route.ticks() == 72 and route.tip() == Spot { radius: 5100, angle: 13_290 }
  expect told(round, route) == "You miss the Unicorn by 1.89 m."

  route.head_for(at(5100, 120), round.music)
  expect route.ticks() == 72 + 11
  expect told(round, route) == "You reach the Unicorn at 2.77s, 1.10s before Zita."
}

test "in round 4 the poles are blamed for a line that would win without them" {
  round = round_number(4)
  route = straight_to(round, :middle, 50)
  player = Story.of(round, route).player
  expect route.ticks() == 63 and in_seconds(player.walked) == "3.50s"
  expect player.bumps.map(tick => in_seconds(tick)) == ["1.73s", "2.53s"]
  expect told(round, route)
    == "You miss the Zebra by 5.16 m. Without the poles, you'd reach the Zebra at 2.10s."
}

test "in round 5 there's nothing to miss on a ring that has no animal" {
  round = round_number(5)
  expect round.rivals[0].mount.ring == :outer
  expect told(round, straight_to(round, :inner, 90))
    == "No empty animal comes by while you stand at the end of your line."
}

test "on carousel 17 a robbed rival is carried along, and so can't rob another" {
  var game = game_in_round(2, carousel: 17)
  round = game.deal.round
  story = Story.of(round, game.deal.perfect_dash)
  expect told(round, game.deal.perfect_dash).starts_with("You reach the Unicorn at 3.57s")

  stag = round.rivals.find_where(rival => rival.character == :felix) else panic("Felix is in")
  expect story.rider_of(stag, round) == ("Felix", 167)
  unicorn = round.carousel.place(round.rivals[0].mount, round.music)
  expect story.rivals[0].at(round.music).distance_to(unicorn) < 100

  game.settle(game.deal.perfect_dash)
  expect game.wins[1].left_standing == :zita
}

// Plays a line, and says how it ended and what it was worth, as in "… for 150".
fn play(edit game: Game, route: Route) -> Text {
  (words, before) = (told(game.deal.round, route), game.points())
  game.settle(route)
  game.go_on()
  "{words} for {game.points() - before}"
}

fn retry_of_round(number: Int) -> Game {
  var game = game_in_round(number)
  _ = play(edit game, Route(game.deal.round.start))
  game
}

fn due_times(game: Game) -> Text {
  game.deal.round.rivals.map(it => "{it.character.title} {in_seconds(it.route.ticks())}").join(", ")
}

test "a line that loses by less than the head start wins the retry" {
  var game = Game(7)
  route = straight_to(game.deal.round, :inner, 40)
  expect in_seconds(route.ticks()) == "2.57s"
  expect play(edit game, route) == "You reach the Unicorn at 4.30s, 0.13s after Zita. for 0"
  expect due_times(game) == "Zita 4.37s, Otto 4.70s, Mabel 5.37s, Felix 5.83s, Bruno 6.50s"
  expect play(edit game, route) == "You reach the Unicorn at 4.30s, 0.07s before Zita. for 150"
  expect game.wins[0].left_standing == :zita and game.wins[0].score.is_photo_finish
}

test "on a retry the player sets off at once, and the rivals at the seventh tick" {
  game = retry_of_round(1)
  route = straight_to(game.deal.round, :inner, 40)
  story = Story.of(game.deal.round, route)
  expect story.player.spots[..=7] == route.spots[..=7]
  for i, rival in round_number(1).rivals {
    expect story.rivals[i].spots[..=7]
      == List.filled(6, rival.route.start()) + rival.route.spots[..=1]
  }
}

test "a line that loses by just the head start ties the retry" {
  var game = Game(7)
  route = straight_to(game.deal.round, :inner, 270)
  expect in_seconds(route.ticks()) == "4.73s"
  expect Story.of(game.deal.round, route).player.bumps.map(tick => in_seconds(tick)) == ["1.50s"]
  expect play(edit game, route).starts_with("You reach the Stag at 5.83s, 0.20s after Felix.")
  expect play(edit game, route)
    == "You reach the Stag at 5.83s, just as Felix does, and ties go to you. for 120"
}

test "a photo finish on a first try may be none on a retry" {
  var first = Game(7), again = retry_of_round(1)
  route = straight_to(first.deal.round, :middle, 70)
  expect in_seconds(route.ticks()) == "1.60s"
  expect play(edit first, route) == "You reach the Zebra at 4.30s, 0.20s before Otto. for 150"
  expect play(edit again, route) == "You reach the Zebra at 4.30s, 0.40s before Otto. for 100"
}

test "the round after a retry has no head start" {
  var game = retry_of_round(1)
  dash = copy game.deal.perfect_dash
  expect play(edit game, dash) == "You reach the Pegasus at 4.70s, 0.67s before Mabel. for 400"
  expect due_times(game) == "Zita 4.17s, Otto 4.77s, Felix 5.57s, Bruno 6.03s"
  expect game.deal == game_in_round(2).deal and not game.has_head_start
}

test "the fortune teller takes her half of a retry too" {
  (is_asked, points) = each((true, 75), (false, 150))
  var game = game_in_round(2)
  route = straight_to(game.deal.round, :outer, 70)
  expect in_seconds(route.ticks()) == "1.13s"
  expect play(edit game, route).starts_with("You reach the Unicorn at 4.20s, 0.03s after Zita.")
  if is_asked { game.ask_teller() }
  expect play(edit game, route) == "You reach the Unicorn at 4.20s, 0.17s before Zita. for {points}"
}

test "a third try has no more of a head start than the second" {
  var game = game_in_round(3)
  route = straight_to(game.deal.round, :outer, 90)
  for late in ["2.23s", "2.03s", "2.03s"] {
    expect play(edit game, route).starts_with("You reach the Zebra at 6.77s, {late} after Otto.")
  }

  expect game.is_over()
  expect Story.of(game.deal.round, game.deal.perfect_dash).rivals[1].seat?.since == 142
}
