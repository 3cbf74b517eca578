// The game that's being played.
import router
import ../rules/game { Game }
import ../rules/story { Story }

const carousels = 99_999

pub var current = Game(linked_seed() else random_seed())
pub live round = @current.deal.round

// An address such as ?carousel=7 always leads to the same game.
fn linked_seed() -> Int? {
  seed = try (try router.query("carousel")).to_int()
  if 1 <= seed <= carousels { seed } else { none }
}

fn random_seed() -> Int { 1 + Random.below(carousels) }

pub fn ask_teller() { @current.ask_teller() }
pub fn settle(story: Story) { @current.settle(story) }

pub fn go_on() {
  if @current.is_over() { @current = Game(random_seed()) } else { @current.go_on() }
}
