// The game that's being played.
import router
import storage
import ../rules/game { Game }
import ../rules/route { Route }

const carousels = 99_999

pub var current = Game(linked_seed() else random_seed())
pub live round = @current.deal.round

live saved_best = storage.slot("best", 0)
pub live best = @saved_best.value

// An address such as ?carousel=7 always leads to the same first round. The later ones also depend
// on who goes out.
fn linked_seed() -> Int? {
  seed = try (try router.query("carousel")).to_int()
  if 1 <= seed <= carousels { seed } else { none }
}

pub fn random_seed() -> Int { 1 + Random.below(carousels) }

pub fn ask_teller() { @current.ask_teller() }
pub fn go_on() { @current.go_on() }

pub fn settle(route: Route) {
  @current.settle(route)
  points = @current.points()
  if points > @best { @saved_best.change(it => it = max(it, points)) }
}

pub fn start_game(seed: Int) {
  @current = Game(seed)
  router.replace("?carousel={seed}")
}
