// A slow, plain model of the player's dash in a dealt round, written from the rules' own words. It
// takes only the strides from the line, and works out every arc for itself.
import ./carousel { Fixture, Ring }
import ./cast { Character }
import ./commentary { in_seconds }
import ./deal { Level, deal }
import ./retry { with_head_start }
import ./round { Round }
import ./route { Route }
import ./samples { Move, drawn }
import ./spot { Spot }
import ./story { Story }

// Where the player is at one tick, and whether they're on their feet with nowhere left to walk.
data Beat { spot: Spot, has_stopped: Bool }

fn ring_at(spot: Spot) -> Ring? {
  match spot.radius {
    0..=4000 => :inner
    4001..=6200 => :middle
    6201..=8400 => :outer
    else => none
  }
}

fn distance(spot: Spot, fixture: Fixture, round: Round, tick: Int) -> Int {
  spot.distance_to(fixture.home.turned(round.carousel.speed(fixture.ring) * tick))
}

// This leaves out sitting down.
fn beats(round: Round, level: Level, route: Route) -> List<Beat> {
  var all: List<Beat> = [Beat { spot: round.start, has_stopped: false }]
  var spot = round.start, step = 0, up_at = 0
  for tick in 1..=round.music {
    if tick > up_at {
      step += 1
      if route.waits.get(step) == false {
        spot = route.spots[step]
      } else if ring_at(spot) is some(ring) and level >= [1, 2, 3][Int(ring)] {
        spot = spot.turned(round.carousel.speed(ring))
      }

      if round.poles.any(pole => distance(spot, pole, round, tick) <= 450) { up_at = tick + 21 }
    }

    has_stride = route.waits[min(step + 1, route.waits.size)..].has(false)
    all.push(Beat { spot, has_stopped: tick >= up_at and not has_stride })
  }

  all
}

// The player's distance from each animal that's still empty, at each tick once they've stopped,
// with the animal and the tick. Until the player sits, each rival sits just when they're due.
fn chances(round: Round, level: Level, route: Route) -> List<(Int, Int, Int)> {
  var all = List<(Int, Int, Int)>()
  for tick, beat in beats(round, level, route) {
    for animal, rival in round.rivals {
      if beat.has_stopped
          and tick <= rival.route.ticks()
          and ring_at(beat.spot) == rival.mount.ring {
        all.push((distance(beat.spot, rival.mount, round, tick), animal, tick))
      }
    }
  }

  all
}

fn name(round: Round, animal: Int) -> Text { round.rivals[animal].character.animal.title }

// Which seat the player gets and when, as in "Zebra at 2.10s".
fn seat(round: Round, level: Level, route: Route) -> Text? {
  (_, animal, tick) = try chances(round, level, route).first_where(chance => chance.0 <= 1000)
  "{name(round, animal)} at {in_seconds(tick)}"
}

fn meets_an_animal(round: Round, level: Level, route: Route) -> Bool {
  for tick, beat in beats(round, level, route) {
    is_beside = round.rivals.any(rival => distance(beat.spot, rival.mount, round, tick) <= 1000)
    if is_beside and (beat.has_stopped or tick == round.music) { return true }
  }

  false
}

// On a retry the rivals are due later, and nothing else that the model goes by has changed.
fn expect_agreement(seed: Int, level: Level, is_retry: Bool, moves: [Move]) {
  first = deal(seed, level, Character.all[level..]).round
  round = if is_retry { with_head_start(first) } else { first }
  route = drawn(round, moves)
  story = Story.of(round, route)
  (words, hint) = commentary.ending(round, story).cut_text(" Without the poles, you'd reach the ")
  until = story.player.seat?.since else round.music
  expect story.player.spots[..=until] == beats(round, level, route)[..=until].map(it => it.spot)

  if seat(round, level, route) is some(won) {
    expect story.player.seat is not none and words.starts_with("You reach the {won},")
    expect hint is none
    return
  }

  expect story.player.seat is none
  expect hint == seat(Round { ..round, poles: [] }, level, route).map(won => "{won}.")
  if meets_an_animal(round, level, route) {
    expect words.starts_with("You reach the") and words.contains(" after ")
  } else if chances(round, level, route).min() is some((nearest, animal, _)) {
    meters = (F64(nearest - 1000) / 10.0).ceil() / 100.0
    expect words == "You miss the {name(round, animal)} by {meters.to_fixed(2)} m."
  } else {
    expect words == "No empty animal comes by while you stand at the end of your line."
  }
}

test "any line goes and is told as the model says" (seed: u32, level: Level, moves: List<Move>) {
  set_time_limit(120s)
  for is_retry in [false, true] { expect_agreement(seed, level, is_retry, moves) }
}

// Generated lines often outlast the music, so these are short.
test "a dash to any lane, with or without a wait on the way, goes and is told as the model says" {
  set_time_limit(120s)
  (seed, level, ring) = (each(1..=4), each(0..=4), Ring.all[each(0..3)])
  is_retry = each(false, true)
  for angle in [0, 4000, 32_000] {
    expect_agreement(seed, level, is_retry, [:head_for(ring, angle)])
    expect_agreement(seed, level, is_retry, [
      :head_for(:outer, 0),
      :wait(18),
      :head_for(ring, angle),
    ])
  }
}
