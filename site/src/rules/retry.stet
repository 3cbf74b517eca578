// Lays out a round for another try, in which the rivals give the player a head start.
import random
import ./carousel { longest_tune, ticks_per_second }
import ./curve
import ./deal { is_run_clear }
import ./round { Round }
import ./route { Route }
import ./rulebook {
  has_clear_run, is_dealt_line, is_late_line, is_retry_of, is_same_fairground, is_well_laid,
}

pub const head_start_ticks = 6

// A line that's on time is looked for much harder than one that's later still.
const tries_on_time = 2000
const tries_when_later = 100

// The gentlest bends are tried first.
const least_sway = 1500
const most_sway = 10_000

// The same round always gives the same retry.
pub fn with_head_start(first: Round) -> Round {
  spec is_dealt = is_well_laid(first) and every rival in first.rivals { is_dealt_line(rival.route) }
  claim is_well_laid(result)
  claim if is_dealt { is_retry_of(first, result) }

  var round = copy first
  for i, rival in first.rivals {
    invariant every done in 0..i { has_clear_run(done, round) }
    invariant if is_dealt {
      every done in 0..i {
        is_late_line(first.rivals[done].route, round.rivals[done].route, first.carousel)
      }
    }

    round.rivals[i].route = rival.route.delayed(head_start_ticks)
    if not is_run_clear(round, i) { reroute(edit round, i, rival.route) }
  }

  round
}

// The poles and the animals don't wait, so a late rival's old line may no longer lead to a seat. No
// animal may be left empty, so this bends the line until it does. If the animal can't be caught on
// time the rival meets it later, and the music plays on until then.
fn reroute(edit round: Round, rival: Size, line: Route) {
  claim is_same_fairground(old round, round) and has_clear_run(rival, round)
  claim every i, other in round.rivals { i == rival or other.route == (old round).rivals[i].route }
  claim if is_dealt_line(line) and line.ticks() > 0 {
    is_late_line(line, round.rivals[rival].route, round.carousel)
  }

  on_time = line.ticks() + head_start_ticks
  var rng = random.new(rival)
  for due in on_time..=longest_tune {
    round.music = max(round.music, due.ceil_div(ticks_per_second) * ticks_per_second)
    animal = round.carousel.place(round.rivals[rival].mount, due)
    tries = if due == on_time { tries_on_time } else { tries_when_later }
    for tried in 0..tries {
      sway = least_sway + (most_sway - least_sway) * tried / tries

      // No bend dodges a pole that comes just as they set off, so any spare time may go on
      // standing.
      standing = head_start_ticks + rng.between(0, due - on_time)
      bent = curve.bend(edit rng, line, animal, sway, due - standing) else continue
      round.rivals[rival].route = bent.delayed(standing)
      if is_run_clear(round, rival) { return }
    }
  }

  panic("a late rival has no clear line to their animal")
}
