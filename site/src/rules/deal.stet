// Lays out a round. It works backward from the routes: animals are put where the rivals will end
// up, brass rings along a route that steals a seat, and poles wherever they miss all of those.
import random { Rng }
import ./carousel { Carousel, Fixture, Ring, Tick, ring_under, ticks_per_second }
import ./cast { Character }
import ./curve
import ./ride { Ride }
import ./round { Rival, Round, animal_reach, pole_reach }
import ./route { Route, is_walkable }
import ./rulebook {
  grips_as_in_round, has_clear_run, has_no_wait, is_dealt_line, is_well_laid,
  turns_at_different_rates,
}
import ./spot { Spot, full_turn }

pub const brass_per_round = 3
pub const player_start = Spot { radius: 9300, angle: full_turn / 4 }

// The perfect dash has this much time and room to spare, so that a hand can draw it.
const spare_ticks = 12
const spare_room = 250

// Poles and brass rings keep this near to their lane, and this far from each other.
const lane_spread = 700
const spacing = 1400

// The first round is level 0.
pub type Level = Int where 0 <= it <= 4

pub data Deal { round: Round, perfect_dash: Route }

// The same arguments always give the same round.
pub fn deal(seed: Int, level: Level, characters: [Character]) -> Deal {
  require not characters.is_empty()

  claim result.round.rivals.map(rival => rival.character) == characters
  claim is_well_laid(result.round)
  claim turns_at_different_rates(result.round.carousel)
  claim grips_as_in_round(level + 1, result.round.carousel)

  // No dealt line has a wait, so none can have the wrong arc.
  claim every rival in result.round.rivals { is_dealt_line(rival.route) }
  claim has_no_wait(result.perfect_dash)

  var rng = random.stream(seed, level)
  loop {
    if propose(edit rng, level, characters) is some(found) and found.is_sound() { return found }
  }
}

// The perfect dash really is perfect, and each rival who's left alone gets their own animal.
fn Deal.is_sound(self) -> Bool {
  claim if result { is_well_laid(@round) }

  ride = Ride(@round, @perfect_dash)
  if ride.player_seat() is none or not ride.bumps().is_empty() { return false }
  if ride.grabs(@round).has(none) { return false }

  undisturbed = Ride(@round, Route(@round.start))
  for i in 0..@round.rivals.size {
    if not is_run_clear(@round, i) or not undisturbed.last().walkers[i + 1].rides(i) {
      return false
    }
  }

  true
}

// This is what leaves no animal empty, whatever the player does.
pub fn is_run_clear(round: Round, rival: Int) -> Bool {
  require 0 <= rival < round.rivals.size

  claim result == has_clear_run(rival, round)

  route = round.rivals[rival].route
  due = route.ticks()
  if not 1 <= due <= round.music or route.is_at_tip(due - 1) { return false }
  for tick in 1..=due {
    if round.is_on_pole(route.after(tick), tick) { return false }
  }

  for animal, other in round.rivals {
    is_in_reach = round.carousel.is_within(animal_reach, route.tip(), other.mount, due)
    if is_in_reach != (animal == rival) { return false }
  }

  true
}

fn propose(edit rng: Rng, level: Level, characters: [Character]) -> Deal? {
  claim if result is some(found) {
    found.round.rivals.map(rival => rival.character) == characters
      and turns_at_different_rates(found.round.carousel)
      and grips_as_in_round(level + 1, found.round.carousel)
      and has_no_wait(found.perfect_dash)
      and every rival in found.round.rivals { is_dealt_line(rival.route) }
  }

  var round = Round { carousel: random_carousel(edit rng, level), music: 0, start: player_start }
  first_ring = rng.below(Ring.all.size)
  for i, character in characters {
    start = player_start.turned((i + 1) * full_turn / (characters.size + 1))
    ring = Ring.all[(first_ring + i) % Ring.all.size]
    round.rivals.push(try find_rival(edit rng, round, character, start, ring, level))
  }

  // The music stops at the first whole second that leaves the slowest rival a moment to sit.
  slowest = try round.rivals.map(rival => rival.route.ticks()).max()
  round.music = (slowest + 10).ceil_div(ticks_per_second) * ticks_per_second

  perfect_dash = try find_steal(edit rng, round)
  for i in 0..brass_per_round {
    round.brass.push(try find_brass(edit rng, round, perfect_dash, i))
  }

  if round.brass.all(brass => brass.ring == round.brass[0].ring) { return none }

  for ring in Ring.all {
    for _ in 0..pole_count(ring, level) {
      round.poles.push(try find_pole(edit rng, round, perfect_dash, ring))
    }
  }

  Deal { round, perfect_dash }
}

// Neighbors turn opposite ways, and the inner rings turn faster. Each level makes one more grip.
fn random_carousel(edit rng: Rng, level: Level) -> Carousel {
  way = if rng.chance(0.5) { 1 } else { -1 }
  Carousel {
    inner: way * (rng.between(190, 220) + 25 * level),
    middle: -way * (rng.between(110, 130) + 15 * level),
    outer: way * (rng.between(60, 75) + 10 * level),
    gripping: Ring.all.filter(ring => Int(ring) < level),
  }
}

fn pole_count(ring: Ring, level: Level) -> Int {
  match ring {
    :inner => 1 + (level + 1) / 2
    :middle => 3 + level
    :outer => 4 + 2 * level
  }
}

fn find_rival(
  edit rng: Rng,
  round: Round,
  character: Character,
  start: Spot,
  ring: Ring,
  level: Level,
) -> Rival? {
  claim if result is some(rival) { rival.character == character and has_no_wait(rival.route) }
  claim if result is some(rival) and is_walkable(start) { rival.route.spots[0] == start }

  pace = character.pace - 3 * level
  for _ in 0..10 {
    end = Spot { radius: ring.lane, angle: rng.below(full_turn) }
    route = curve.find(edit rng, start, end, pace - 6, pace + 6) else continue
    mount = fixture_passing(round, end, ring, route.ticks())
    if has_room_for(round, mount, 3 * animal_reach) { return Rival { character, route, mount } }
  }

  none
}

// A route that reaches some rival's animal a little before they do.
fn find_steal(edit rng: Rng, round: Round) -> Route? {
  victim = try rng.choice(round.rivals)
  arrival = victim.route.ticks() - spare_ticks
  end = round.carousel.place(victim.mount, arrival)

  // A dash that ends close to where it began is only a dull hairpin.
  if end.distance_to(round.start) < round.start.radius * 3 / 4 { return none }
  curve.find(edit rng, round.start, end, arrival - 2, arrival)
}

// The brass rings are spread along the dash, after the first stretch, which crosses the boardwalk.
fn find_brass(edit rng: Rng, round: Round, dash: Route, index: Int) -> Fixture? {
  stretch = dash.ticks() / (brass_per_round + 1)
  for _ in 0..10 {
    tick = (index + 1) * stretch + rng.between(-stretch / 4, stretch / 2)
    spot = dash.after(tick)
    ring = ring_under(spot) else continue
    brass = fixture_passing(round, spot, ring, tick)
    if (spot.radius - ring.lane).abs() <= lane_spread and has_room_for(round, brass, spacing) {
      return brass
    }
  }

  none
}

fn find_pole(edit rng: Rng, round: Round, dash: Route, ring: Ring) -> Fixture? {
  for _ in 0..100 {
    radius = ring.lane + rng.between(-lane_spread, lane_spread)
    pole = Fixture { ring, home: Spot { radius, angle: rng.below(full_turn) } }
    if not has_room_for(round, pole, spacing) or not misses(round, pole, dash) { continue }
    if round.rivals.all(rival => misses(round, pole, rival.route)) { return pole }
  }

  none
}

// The fixture that will be at this spot at this tick.
fn fixture_passing(round: Round, spot: Spot, ring: Ring, tick: Tick) -> Fixture {
  Fixture { ring, home: round.carousel.seen_from(:riding(ring), spot, tick) }
}

fn has_room_for(round: Round, fixture: Fixture, room: Int) -> Bool {
  others = round.rivals.map(rival => rival.mount) + round.brass + round.poles
  others.all(other => other.home.distance_to(fixture.home) >= room)
}

fn misses(round: Round, pole: Fixture, route: Route) -> Bool {
  for tick, spot in route.spots {
    if round.carousel.is_within(pole_reach + spare_room, spot, pole, tick) { return false }
  }

  true
}
