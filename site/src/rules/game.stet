// A whole game: five rounds, each with one seat fewer than the last.
import ./cast { Character }
import ./deal { Deal, deal }
import ./retry { with_head_start }
import ./route { Route }
import ./rulebook {
  gives_head_start, grips_as_in_round, is_dealt_line, is_drawn_for, is_retry_of, is_well_laid,
}
import ./score { Score, photo_finish_ticks }
import ./story { Story }

pub const rounds = 5
pub const tickets_per_game = 3

// Where the current round stands.
pub type Stage = open | won | lost

pub data Win { robbed: Character, left_standing: Character, score: Score }

pub type Game {
  pub readonly seed: Int,
  pub readonly deal: Deal,
  pub readonly rivals: List<Character>,
  pub readonly wins: List<Win> = [],
  pub readonly tickets: Int = tickets_per_game,
  pub readonly stage: Stage = :open,
  pub readonly has_paid_teller: Bool = false,
  // The round is being tried again, and `deal` has the rivals' later lines.
  pub readonly has_head_start: Bool = false,
}
  // Each win puts exactly one rival out.
  claim @rivals.size + @wins.size == rounds
  claim 0 <= @tickets <= tickets_per_game
  claim if @stage == :open { @tickets > 0 and @rivals.size > 0 }
  // The first round has five seats, and each one after it has one fewer.
  claim @deal.round.rivals.size == rounds - @wins.size + Int(@stage == :won)
  // Until a round is won, its rivals and their animals are those of the characters who are left.
  claim if @stage != :won { @deal.round.rivals.map(rival => rival.character) == @rivals }
  // Nobody plays twice over, and nobody who's out comes back.
  claim @rivals.all_distinct(rival => rival)
  claim every win in @wins { not @rivals.has(win.left_standing) }
  claim is_well_laid(@deal.round)
  // On a retry every rival waits, and on a first try none does.
  claim every rival in @deal.round.rivals {
    is_drawn_for(rival.route, @deal.round.carousel)
      and if @has_head_start { gives_head_start(rival.route) } else { is_dealt_line(rival.route) }
  }

pub fn Game.new(seed: Int) -> Game {
  claim result.stage == :open and result.wins.is_empty() and result.tickets == tickets_per_game
  claim grips_as_in_round(1, result.deal.round.carousel)
  claim not result.has_head_start
  claim if deal(seed, 0, Character.all) returns dealt { result.deal == dealt }

  Game { seed, deal: deal(seed, 0, Character.all), rivals: Character.all }
}

pub fn Game.round_number(self) -> Int {
  claim result + @deal.round.rivals.size == rounds + 1

  if @stage == :won { @wins.size } else { @wins.size + 1 }
}

pub fn Game.points(self) -> Int { @wins.sum(win => win.score.points()) }
pub fn Game.is_over(self) -> Bool { @rivals.is_empty() or @tickets == 0 }

// The fortune teller shows how a line will end while it's being drawn. The first round is free.
pub fn Game.is_foretold(self) -> Bool { @round_number() == 1 or @has_paid_teller }

pub fn Game.ask_teller(edit self) {
  if @stage == :open and not @is_foretold() { @has_paid_teller = true }
}

// Runs the current round with the player on this line, and records how it went.
pub fn Game.settle(edit self, route: Route) {
  // A round is only counted once.
  claim if old @stage != :open { identical(self, old self) }
  claim @deal == old @deal and @has_head_start == old @has_head_start
  claim if old @stage == :open and Story.of(@deal.round, route) returns told {
    match told.player.seat {
      none => @stage == :lost
        and @tickets == old @tickets - 1
        and @wins == old @wins
        and @rivals == old @rivals
      some(_) => @stage == :won
        and @tickets == old @tickets
        and @wins.size == old @wins.size + 1
        and @wins[..@wins.size - 1] == old @wins
        // The rival who goes out is the one with no seat, and all the others stay in.
        and every i, rival in @deal.round.rivals {
          if told.rivals[i].seat is none {
            @wins[@wins.size - 1].left_standing == rival.character
          } else {
            @rivals.has(rival.character)
          }
        }
    }
  }

  if @stage != :open { return }
  story = Story.of(@deal.round, route)
  seat = story.player.seat else {
    @tickets -= 1
    @stage = :lost
    return
  }

  robbed = @deal.round.rivals[seat.animal]
  score = Score {
    brass: story.brass_count(),
    bumps: story.player.bumps.size,
    is_photo_finish: robbed.route.ticks() - seat.since <= photo_finish_ticks,
    was_foretold: @has_paid_teller,
  }

  // The rival who's robbed may go on to rob another, so they aren't always the one who's out.
  loser = story.rivals.find_where(track => track.seat is none) else panic("there's a seat too few")
  @wins.push(Win { robbed: robbed.character, left_standing: @rivals.remove(loser), score })
  @stage = :won
}

// Deals the next round after a win, or opens the same one again after a loss, with a head start.
pub fn Game.go_on(edit self) {
  spec has_ended = old @tickets == 0 or old @wins.size == rounds
  claim if has_ended { identical(self, old self) } else { @stage == :open }
  claim @rivals == old @rivals and @wins == old @wins and @tickets == old @tickets
  claim if old @stage == :won and not has_ended {
    @deal.round.rivals.size == old @deal.round.rivals.size - 1
      and grips_as_in_round(@wins.size + 1, @deal.round.carousel)
      and not @has_paid_teller
      and not @has_head_start
  } else {
    @has_paid_teller == old @has_paid_teller
  }

  // A first try is the round just as it's dealt, however the earlier ones went.
  claim if old @stage == :won and not has_ended and deal(@seed, @wins.size, @rivals) returns dealt {
    @deal == dealt
  }

  // A loss earns a head start, but only one in a round.
  claim if old @stage == :lost and not old @has_head_start and not has_ended {
    @has_head_start
      and is_retry_of(old @deal.round, @deal.round)
      and @deal.perfect_dash == old @deal.perfect_dash
  }

  claim if old @stage == :open or (old @stage == :lost and old @has_head_start) {
    @deal == old @deal and @has_head_start == old @has_head_start
  }

  if @is_over() { return }
  if @stage == :won {
    @deal = deal(@seed, @wins.size, @rivals)
    @has_paid_teller = false
    @has_head_start = false
  } else if @stage == :lost and not @has_head_start {
    @deal.round = with_head_start(@deal.round)
    @has_head_start = true
  }

  @stage = :open
}
