// A whole game: five rounds, each with one seat fewer than the last.
import ./cast { Character }
import ./deal { Deal, deal }
import ./score { Score, photo_finish_ticks }
import ./story { Story }

pub const rounds = 5
pub const tickets_per_game = 3

// Where the current round stands.
pub type Stage = open | won | lost

pub data Win { robbed: Character, left_standing: Character, score: Score }

pub type Game {
  pub readonly seed: Int,
  pub readonly deal: Deal,
  pub readonly rivals: List<Character>,
  pub readonly wins: List<Win> = [],
  pub readonly tickets: Int = tickets_per_game,
  pub readonly stage: Stage = :open,
  pub readonly has_paid_teller: Bool = false,
}
  // Each win puts exactly one rival out.
  claim @rivals.size + @wins.size == rounds
  claim 0 <= @tickets <= tickets_per_game
  claim if @stage == :open { @tickets > 0 and @rivals.size > 0 }

pub fn Game.new(seed: Int) -> Game {
  Game { seed, deal: deal(seed, 0, Character.all), rivals: Character.all }
}

pub fn Game.round_number(self) -> Int {
  if @stage == :won { @wins.size } else { @wins.size + 1 }
}

pub fn Game.points(self) -> Int { @wins.sum(win => win.score.points()) }
pub fn Game.is_over(self) -> Bool { @rivals.is_empty() or @tickets == 0 }

// The fortune teller shows how a line will end while it's being drawn. The first round is free.
pub fn Game.is_foretold(self) -> Bool { @round_number() == 1 or @has_paid_teller }

pub fn Game.ask_teller(edit self) {
  if @stage == :open and not @is_foretold() { @has_paid_teller = true }
}

// Records how the current round went.
pub fn Game.settle(edit self, story: Story) {
  // A round is only counted once.
  claim if old @stage != :open { identical(self, old self) }
  claim if old @stage == :open and story.player.seat is none {
    @stage == :lost and @tickets == old @tickets - 1 and @wins.size == old @wins.size
  }

  claim if old @stage == :open and story.player.seat is not none {
    @stage == :won and @tickets == old @tickets and @wins.size == old @wins.size + 1
  }

  if @stage != :open { return }
  seat = story.player.seat else {
    @tickets -= 1
    @stage = :lost
    return
  }

  robbed = @deal.round.rivals[seat.animal]
  score = Score {
    brass: story.brass_count(),
    bumps: story.player.bumps.size,
    is_photo_finish: robbed.route.ticks() - seat.since <= photo_finish_ticks,
    was_foretold: @has_paid_teller,
  }

  // The rival who's robbed may go on to rob another, so they aren't always the one who's out.
  loser = story.rivals.find_where(track => track.seat is none) else panic("there's a seat too few")
  @wins.push(Win { robbed: robbed.character, left_standing: @rivals.remove(loser), score })
  @stage = :won
}

// Deals the next round after a win, or opens the same one again after a loss.
pub fn Game.go_on(edit self) {
  if @is_over() { return }
  if @stage == :won {
    @deal = deal(@seed, @wins.size, @rivals)
    @has_paid_teller = false
  }

  @stage = :open
}
