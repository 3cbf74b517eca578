import ./round { Rival, Round }
import ./route { Route }
import ./samples { duel, on_outer, walk_in, win_round }

fn stand_still(edit game: Game) { game.settle(Route(game.deal.round.start)) }

// A game that has come down to this round, with all the other characters out.
fn game_at(round: Round) -> Game {
  rivals = round.rivals.map(rival => rival.character)
  score = Score { brass: 0, bumps: 0, is_photo_finish: false }
  out = Character.all.filter(character => not rivals.has(character))
  Game {
    seed: 7,
    deal: Deal { round, perfect_dash: Route(round.start) },
    rivals,
    wins: out.map(character => Win { robbed: character, left_standing: character, score }),
  }
}

test "there's one seat fewer each round, until the player has beaten everyone" {
  seed = each(1..=10)
  var game = Game(seed)
  for round in 1..=5 {
    expect game.round_number() == round and game.deal.round.rivals.size == 6 - round
    expect game.deal == deal(seed, round - 1, game.rivals)
    expect not game.is_over()
    game.settle(game.deal.perfect_dash)
    expect game.round_number() == round
    expect not game.rivals.has(game.wins[round - 1].left_standing)
    game.go_on()
  }

  expect game.is_over() and game.points() == 2000 and game.tickets == 3
}

test "a loss costs a ticket and repeats the round with one head start, and the third ends the game" {
  var game = Game(7)
  retry = Deal { ..game.deal, round: with_head_start(game.deal.round) }
  for tickets in [2, 1, 0] {
    expect not game.is_over()
    stand_still(edit game)
    game.go_on()
    expect game.tickets == tickets and game.deal == retry
  }

  expect game.is_over() and game.points() == 0
}

test "going on from an open round, or from a first try that took the last ticket, changes nothing" {
  var game = Game(7)
  game.go_on()
  expect game == Game(7)

  game.tickets = 1
  stand_still(edit game)
  game.go_on()
  expect game.deal == Game(7).deal and not game.has_head_start
}

test "a photo finish is a lead of up to a fifth of a second" {
  (arrival, points) = each((83, 100), (84, 150), (90, 150))
  var game = game_at(duel(88))
  game.settle(walk_in(88, arrival))
  expect game.wins[4].score.points() == points
}

test "the fortune teller is free in the first round, and then takes half of a round" {
  var game = Game(7)
  for round in 1..=3 {
    expect game.is_foretold() == (round == 1)
    if round < 3 { game.ask_teller() }
    win_round(edit game)
  }

  expect game.wins.map(win => win.score.points()) == [400, 200, 400]
}

test "the rival who's out is the one without a seat, who may not be the one that was robbed" {
  var round = duel(60)
  round.rivals.push(Rival { character: :otto, route: walk_in(120, 140), mount: on_outer(340) })
  var game = game_at(round)
  game.settle(walk_in(60, 20))
  expect game.wins[3].robbed == :zita and game.wins[3].left_standing == :otto

  game.go_on()
  expect game.deal.round.rivals.map(rival => rival.character.animal) == [:unicorn]
}

test "no two characters run for the same kind of animal" {
  expect Set.of(Character.all.map(character => character.animal)).size == 5
}
