import ./cast { Character }
import ./commentary { in_seconds }
import ./deal { Level, deal }
import ./game { Game }
import ./ride { Ride }
import ./samples { Move, drawn, duel, first_try, game_in_round, straight_to, told, walk_in }
import ./story { Story }

// Runs a retry with the player out of the way, and says how much later each rival sits.
fn delays(first: Round) -> List<Int> {
  round = with_head_start(first)
  ride = Ride(round, Route(round.start))
  List.filled_by(round.rivals.size, i => {
    line = first.rivals[i].route
    expect ride.trail(i + 1)[..=6] == List.filled(7, line.start())
    expect ride.bumps(walker: i + 1) == []
    seat = ride.last().walkers[i + 1].seat else panic("a rival is left standing")
    expect seat.animal == i and seat.since == round.rivals[i].route.ticks()
    seat.since - line.ticks()
  })
}

test "a rival whose line is still clear walks it six ticks late" {
  round = with_head_start(duel(60))
  expect round.rivals[0].route == walk_in(90, 96) and delays(duel(60)) == [6]
  expect Round { ..round, rivals: duel(60).rivals } == duel(60)
}

test "a rival who'd now meet a pole goes round it, and is no later for that" {
  // Felix would be floored in both of these rounds.
  first = first_try(each(4, 5))
  felix = first.rivals.size - 1
  var unbent = copy first
  unbent.rivals[felix].route = first.rivals[felix].route.delayed(6)
  expect Ride(unbent, Route(first.start)).bumps(walker: felix + 1).size == 1

  expect delays(first).all(delay => delay == 6) and with_head_start(first).music == first.music
}

test "a rival whose animal would have gone by follows it" {
  first = deal(36, 4, [:otto]).round
  otto = first.rivals[0]
  expect otto.route.tip().distance_to(first.carousel.place(otto.mount, otto.route.ticks() + 6))
    > 1000
  expect delays(first) == [6]
}

test "a rival who can't be on time is later still, and the music only plays on if it has to" {
  (seed, delay, standing, music) = each((278, 17, 13, 150), (465, 23, 6, 180))
  first = deal(seed, 4, [:otto]).round
  expect first.music == 150
  round = with_head_start(first)
  expect delays(first) == [delay] and round.music == music
  expect round.rivals[0].route.waits.count(is_wait => is_wait) == standing
}

// An earlier search found no line at all for Felix here.
test "a rival who'd meet a pole as they step onto the carousel still gets their seat" {
  expect delays(deal(2375, 3, [:mabel, :felix]).round) == [6, 6]
}

test "on the first twenty carousels every rival is just 0.2s late, to the same music" {
  set_time_limit(120s)
  level = each(0..=4)
  for seed in 1..=20 {
    first = deal(seed, level, Character.all[..5 - level]).round
    expect delays(first).all(delay => delay == 6) and with_head_start(first).music == first.music
  }
}

test "on any retry the rivals wait and then get their seats, and the perfect dash is perfect" (
  seed: u32,
  level: Level,
) {
  set_time_limit(120s)
  dealt = deal(seed, level, Character.all[..5 - level])
  expect delays(dealt.round).all(delay => delay >= 6)

  round = with_head_start(dealt.round)
  ride = Ride(round, dealt.perfect_dash)
  expect ride.player_seat() == Ride(dealt.round, dealt.perfect_dash).player_seat()
  expect ride.bumps() == [] and not ride.grabs(round).has(none)
}

test "a line that wins a first try wins a retry, and no later" (
  seed: u32,
  level: Level,
  moves: List<Move>,
) {
  set_time_limit(120s)
  first = deal(seed, level, Character.all[level..]).round
  route = drawn(first, moves)
  if Ride(first, route).player_seat() is some(seat) {
    expect Ride(with_head_start(first), route).player_seat() is some(again)
      and again.since <= seat.since
  }
}

// The rest are worked examples of a head start, from carousel 7.

// Plays a line, and says how it ended and what it was worth, as in "… for 150".
fn play(edit game: Game, route: Route) -> Text {
  (words, before) = (told(game.deal.round, route), game.points())
  game.settle(route)
  game.go_on()
  "{words} for {game.points() - before}"
}

fn retry_of_round(number: Int) -> Game {
  var game = game_in_round(number)
  _ = play(edit game, Route(game.deal.round.start))
  game
}

fn due_times(game: Game) -> Text {
  game.deal.round.rivals.map(it => "{it.character.title} {in_seconds(it.route.ticks())}").join(", ")
}

test "a line that loses by less than the head start wins the retry" {
  var game = Game(7)
  route = straight_to(game.deal.round, :inner, 40)
  expect in_seconds(route.ticks()) == "2.57s"
  expect play(edit game, route) == "You reach the Unicorn at 4.30s, 0.13s after Zita. for 0"
  expect due_times(game) == "Zita 4.37s, Otto 4.70s, Mabel 5.37s, Felix 5.83s, Bruno 6.50s"
  expect play(edit game, route) == "You reach the Unicorn at 4.30s, 0.07s before Zita. for 150"
  expect game.wins[0].left_standing == :zita and game.wins[0].score.is_photo_finish
}

test "on a retry the player sets off at once, and the rivals at the seventh tick" {
  game = retry_of_round(1)
  route = straight_to(game.deal.round, :inner, 40)
  story = Story.of(game.deal.round, route)
  expect story.player.spots[..=7] == route.spots[..=7]
  for i, rival in first_try(1).rivals {
    expect story.rivals[i].spots[..=7]
      == List.filled(6, rival.route.start()) + rival.route.spots[..=1]
  }
}

test "a line that loses by just the head start ties the retry" {
  var game = Game(7)
  route = straight_to(game.deal.round, :inner, 270)
  expect in_seconds(route.ticks()) == "4.73s"
  expect Story.of(game.deal.round, route).player.bumps.map(tick => in_seconds(tick)) == ["1.50s"]
  expect play(edit game, route).starts_with("You reach the Stag at 5.83s, 0.20s after Felix.")
  expect play(edit game, route)
    == "You reach the Stag at 5.83s, just as Felix does, and ties go to you. for 120"
}

test "a photo finish on a first try may be none on a retry" {
  var first = Game(7), again = retry_of_round(1)
  route = straight_to(first.deal.round, :middle, 70)
  expect in_seconds(route.ticks()) == "1.60s"
  expect play(edit first, route) == "You reach the Zebra at 4.30s, 0.20s before Otto. for 150"
  expect play(edit again, route) == "You reach the Zebra at 4.30s, 0.40s before Otto. for 100"
}

test "the round after a retry has no head start" {
  var game = retry_of_round(1)
  dash = copy game.deal.perfect_dash
  expect play(edit game, dash) == "You reach the Pegasus at 4.70s, 0.67s before Mabel. for 400"
  expect due_times(game) == "Zita 4.17s, Otto 4.77s, Felix 5.57s, Bruno 6.03s"
  expect game.deal == game_in_round(2).deal and not game.has_head_start
}

test "the fortune teller takes her half of a retry too" {
  (is_asked, points) = each((true, 75), (false, 150))
  var game = game_in_round(2)
  route = straight_to(game.deal.round, :outer, 70)
  expect in_seconds(route.ticks()) == "1.13s"
  expect play(edit game, route).starts_with("You reach the Unicorn at 4.20s, 0.03s after Zita.")
  if is_asked { game.ask_teller() }
  expect play(edit game, route) == "You reach the Unicorn at 4.20s, 0.17s before Zita. for {points}"
}

test "a third try has no more of a head start than the second" {
  var game = game_in_round(3)
  route = straight_to(game.deal.round, :outer, 90)
  for late in ["2.23s", "2.03s", "2.03s"] {
    expect play(edit game, route).starts_with("You reach the Zebra at 6.77s, {late} after Otto.")
  }

  expect game.is_over()
  expect Story.of(game.deal.round, game.deal.perfect_dash).rivals[1].seat?.since == 142
}
