import ./carousel { Fixture }
import ./commentary { in_seconds }
import ./round { Rival }
import ./samples {
  at, duel, first_try, game_in_round, gripping, gripping_duel, loose, on_outer, straight_to, told,
  walk_in,
}
import ./story { Story }

fn seats(ride: Ride) -> List<Seat?> { ride.last().walkers.map(walker => walker.seat) }

fn seat(animal: Int, since: Tick) -> Seat? { Seat { animal, since } }

test "the earliest arrival gets the seat, and a tie goes to the player" {
  expect seats(Ride(duel(90), walk_in(90, 89))) == [seat(0, 89), none]
  expect seats(Ride(duel(90), walk_in(90, 90))) == [seat(0, 90), none]
  expect seats(Ride(duel(90), walk_in(90, 91))) == [none, seat(0, 90)]
}

test "someone who waits takes the animal that comes by, and rides on with it" {
  ride = Ride(duel(60), walk_in(60, 20))
  expect ride.player_seat() == seat(0, 53)
  expect ride.last().player().spot == at(7300, 150)
}

test "someone whose line ends in a wait takes the animal that comes by during it" {
  var route = walk_in(60, 20)
  route.wait(60, loose, 150)
  expect seats(Ride(duel(60), route)) == [seat(0, 53), none]
}

test "a rival who's robbed can take another's animal" {
  var round = duel(60)
  round.rivals.push(Rival { character: :otto, route: walk_in(120, 140), mount: on_outer(340) })
  expect seats(Ride(round, walk_in(60, 20))) == [seat(0, 53), seat(1, 103), none]
}

test "a tie between two rivals goes to the one who's listed first" {
  var round = duel(60)
  round.rivals.push(Rival { character: :otto, route: walk_in(83, 103), mount: on_outer(340) })
  expect seats(Ride(round, walk_in(60, 20))) == [seat(0, 53), seat(1, 103), none]
  round.rivals[1].route = walk_in(83, 102)
  expect seats(Ride(round, walk_in(60, 20))) == [seat(0, 53), none, seat(1, 102)]
}

test "walking past an animal only counts as the music stops" {
  var route = walk_in(60, 60)
  route.head_for(at(3000, 60), 150)
  expect Ride(duel(60), route).player_seat() is none
  expect Ride(Round { ..duel(60), music: 62 }, route).player_seat() == seat(0, 62)
}

test "a pole that's on the line in the still picture has gone by the time the player gets there" {
  ride = Ride(Round { ..duel(60), poles: [on_outer(60)] }, walk_in(60, 20))
  expect ride.bumps() == []
}

test "a pole that comes round hits the player, who misses the animal while dazed" {
  ride = Ride(Round { ..duel(60), poles: [on_outer(10)] }, walk_in(60, 20))
  expect ride.bumps() == [47]
  expect ride.player_seat() is none
}

test "a bump delays the rest of the line" {
  // The middle ring turns back 2° a tick, which brings this pole to 60° at tick 42.
  pole = Fixture { ring: :middle, home: at(5100, 144) }
  var route = walk_in(60, 20)
  route.head_for(at(3000, 60), 150)
  ride = Ride(Round { ..duel(60), poles: [pole] }, route)
  expect ride.bumps() == [40]
  expect ride.trail(0)[61] == at(5300, 60) and ride.trail(0)[62] == at(5200, 60)
}

test "a brass ring is grabbed where it is at that moment" {
  round = Round { ..duel(60), brass: [on_outer(60), on_outer(25)] }
  expect Ride(round, walk_in(60, 20)).grabs(round) == [none, some(30)]
}

test "an animal is in reach from a meter away, and no farther" {
  (radius, expected) = each((8300, seat(0, 60)), (8301, none))
  round = Round { ..duel(60), start: at(radius, 60) }
  expect Ride(round, Route(round.start)).player_seat() == expected
}

test "a pole hits from 45 cm away, and a brass ring is in reach from 65" {
  (radius, bumps, grabs) = each((7750, 1, 1), (7751, 0, 1), (7950, 0, 1), (7951, 0, 0))
  round = Round {
    ..duel(60),
    start: at(radius, 200),
    poles: [on_outer(190)],
    brass: [on_outer(100)],
  }

  ride = Ride(round, Route(round.start))
  expect ride.bumps().size == bumps and ride.grabs(round).count(grab => grab is not none) == grabs
}

test "someone who stops on a gripping ring turns with it, so its animal never comes by" {
  ride = Ride(gripping_duel(60), walk_in(60, 20))
  expect ride.trail(0)[19..=21] == [at(7400, 60), at(7300, 60), at(7300, 61)]
  expect seats(ride) == [none, seat(0, 90)] and ride.last().player().spot == at(7300, 190)
}

test "a rival who's robbed on a gripping ring is carried too" {
  ride = Ride(gripping_duel(60), walk_in(60, 60))
  expect seats(ride) == [seat(0, 60), none] and ride.trail(1)[100] == at(7300, 100)
}

test "someone who's floored isn't carried, and the rest of their arc follows late" {
  // This pole is just beyond the line's last step, and has gone on by the time the player is up.
  round = Round { ..gripping_duel(60), poles: [Fixture { ring: :outer, home: at(6900, 40) }] }
  var route = walk_in(60, 20)
  route.wait(each(0, 6), gripping, 150)
  ride = Ride(round, route)
  expect ride.bumps() == [20]
  expect ride.trail(0)[41] == at(7300, 60) and ride.trail(0)[51] == at(7300, 70)
}

test "someone who's carried meets the next ring's poles and brass where they are at that tick" {
  // The player rides the outer ring's inner edge from 0°, and the middle ring comes at 3° a tick.
  on_middle = Fixture { ring: :middle, home: at(5800, 60) }
  round = Round {
    ..gripping_duel(0),
    start: at(6210, 0),
    poles: [on_middle],
    brass: [Fixture { ..on_middle, home: at(5800, 30) }],
  }

  ride = Ride(round, Route(round.start))
  expect ride.grabs(round) == [some(9)] and ride.bumps().first() == 20
}

test "an arc beside an animal is arriving at the end of a line, but not in its middle" {
  var route = walk_in(60, 60)
  route.wait(6, gripping, 150)
  expect Ride(gripping_duel(60), route).player_seat() == seat(0, 60)
  route.head_for(at(7000, 66), 150)
  expect Ride(gripping_duel(60), route).player_seat() == seat(0, 69)
}

// The rest are worked examples of who's carried, from carousel 7 unless another is named.

test "in round 1 nobody is carried" {
  round = first_try(1)
  route = straight_to(round, :middle, 90)
  expect told(round, route) == "You reach the Zebra at 3.73s, 0.77s before Otto."
  expect Story.of(round, route).player.at(112) == at(5100, 90)
}

test "in round 2 the outer ring still brings an animal, and the inner ring doesn't" {
  round = first_try(2)
  expect told(round, straight_to(round, :outer, 90)).starts_with("You reach the Unicorn at 3.40s")

  route = straight_to(round, :inner, 90)
  player = Story.of(round, route).player
  expect player.bumps.map(tick => in_seconds(tick)) == ["0.53s", "2.63s"]
  expect in_seconds(player.walked) == "3.53s"
  expect told(round, route) == "You miss the Zebra by 2.33 m."
}

test "in round 3 someone who stops on the inner lane keeps to their spot of it" {
  round = first_try(3)
  route = straight_to(round, :inner, 90)
  player = Story.of(round, route).player
  expect in_seconds(player.walked) == "2.13s" and player.at(64) == at(2900, 90)
  expect player.at(94) == Spot { radius: 2900, angle: 1680 }
  expect round.carousel.seen_from(:riding(:inner), player.at(94), 94)
    == round.carousel.seen_from(:riding(:inner), player.at(64), 64)
  expect told(round, route) == "You miss the Stag by 0.45 m."
}

test "in round 3 waiting on the middle lane gets no nearer, but walking back along it does" {
  round = first_try(3)
  var route = straight_to(round, :middle, 90)
  expect route.ticks() == 42 and told(round, route) == "You miss the Unicorn by 1.89 m."

  for _ in 0..5 { route.wait(6, round.carousel, round.music) }
  expect route.ticks() == 72 and route.tip() == Spot { radius: 5100, angle: 13_290 }
  expect told(round, route) == "You miss the Unicorn by 1.89 m."

  route.head_for(at(5100, 120), round.music)
  expect route.ticks() == 72 + 11
  expect told(round, route) == "You reach the Unicorn at 2.77s, 1.10s before Zita."
}

test "on carousel 17 a robbed rival is carried along, and so can't rob another" {
  var game = game_in_round(2, carousel: 17)
  round = game.deal.round
  story = Story.of(round, game.deal.perfect_dash)
  expect told(round, game.deal.perfect_dash).starts_with("You reach the Unicorn at 3.57s")

  stag = round.rivals.find_where(rival => rival.character == :felix) else panic("Felix is in")
  expect story.rider_of(stag, round) == ("Felix", 167)
  unicorn = round.carousel.place(round.rivals[0].mount, round.music)
  expect story.rivals[0].at(round.music).distance_to(unicorn) < 100

  game.settle(game.deal.perfect_dash)
  expect game.wins[1].left_standing == :zita
}
