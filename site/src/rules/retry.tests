import ./cast { Character }
import ./deal { Level, deal }
import ./ride { Ride }
import ./samples { Move, drawn, duel, game_in_round, walk_in }

// Runs a retry with the player out of the way, and says how much later each rival sits.
fn delays(first: Round) -> List<Int> {
  round = with_head_start(first)
  ride = Ride(round, Route(round.start))
  List.filled_by(round.rivals.size, i => {
    line = first.rivals[i].route
    expect ride.trail(i + 1)[..=6] == List.filled(7, line.start())
    expect ride.bumps(walker: i + 1) == []
    seat = ride.last().walkers[i + 1].seat else panic("a rival is left standing")
    expect seat.animal == i and seat.since == round.rivals[i].route.ticks()
    seat.since - line.ticks()
  })
}

test "a rival whose line is still clear walks it six ticks late" {
  round = with_head_start(duel(60))
  expect round.rivals[0].route == walk_in(90, 96) and delays(duel(60)) == [6]
  expect Round { ..round, rivals: duel(60).rivals } == duel(60)
}

test "a rival who'd now meet a pole goes round it, and is no later for that" {
  // Felix would be floored in both of these rounds.
  first = game_in_round(each(4, 5)).deal.round
  felix = first.rivals.size - 1
  var unbent = copy first
  unbent.rivals[felix].route = first.rivals[felix].route.delayed(6)
  expect Ride(unbent, Route(first.start)).bumps(walker: felix + 1).size == 1

  expect delays(first).all(delay => delay == 6) and with_head_start(first).music == first.music
}

test "a rival whose animal would have gone by follows it" {
  first = deal(36, 4, [:otto]).round
  otto = first.rivals[0]
  expect otto.route.tip().distance_to(first.carousel.place(otto.mount, otto.route.ticks() + 6))
    > 1000
  expect delays(first) == [6]
}

test "a rival who can't be on time is later still, and the music only plays on if it has to" {
  (seed, delay, standing, music) = each((278, 17, 13, 150), (465, 23, 6, 180))
  first = deal(seed, 4, [:otto]).round
  expect first.music == 150
  round = with_head_start(first)
  expect delays(first) == [delay] and round.music == music
  expect round.rivals[0].route.waits.count(is_wait => is_wait) == standing
}

// An earlier search found no line at all for Felix here.
test "a rival who'd meet a pole as they step onto the carousel still gets their seat" {
  expect delays(deal(2375, 3, [:mabel, :felix]).round) == [6, 6]
}

test "on the first twenty carousels every rival is just 0.2s late, to the same music" {
  set_time_limit(120s)
  level = each(0..=4)
  for seed in 1..=20 {
    first = deal(seed, level, Character.all[..5 - level]).round
    expect delays(first).all(delay => delay == 6) and with_head_start(first).music == first.music
  }
}

test "on any retry the rivals wait and then get their seats, and the perfect dash is perfect" (
  seed: u32,
  level: Level,
) {
  set_time_limit(120s)
  dealt = deal(seed, level, Character.all[..5 - level])
  expect delays(dealt.round).all(delay => delay >= 6)

  round = with_head_start(dealt.round)
  ride = Ride(round, dealt.perfect_dash)
  expect ride.player_seat() == Ride(dealt.round, dealt.perfect_dash).player_seat()
  expect ride.bumps() == [] and not ride.grabs(round).has(none)
}

test "a line that wins a first try wins a retry, and no later" (
  seed: u32,
  level: Level,
  moves: List<Move>,
) {
  set_time_limit(120s)
  first = deal(seed, level, Character.all[level..]).round
  route = drawn(first, moves)
  if Ride(first, route).player_seat() is some(seat) {
    expect Ride(with_head_start(first), route).player_seat() is some(again)
      and again.since <= seat.since
  }
}
