// The fortune teller, who alone says how a line ends before the music has played.
import test_tabs { css, wait }
import ./helpers { draw, open_fair, open_round, play_music, text_of, trace }
import ./rules/game { Game }
import ./rules/samples { at, win_round }

with test_tabs

test "the fortune teller is right, and after the first round she has to be asked" {
  set_time_limit(120s)
  tab = open_fair()
  var game = Game(helpers.seed)
  trace(tab, game.deal.perfect_dash)
  expect tab.is_visible("I foresee a seat")
  foretold = text_of(tab, "#ending")
  play_music(tab)
  expect text_of(tab, "#ending").starts_with(foretold)

  tab.click("Next round")
  win_round(edit game)
  trace(tab, game.deal.perfect_dash)
  expect not tab.is_visible("I foresee a seat") and tab.count(css("#ending")) == 0
  wait(1s)
  tab.click("Ask the fortune teller")
  expect text_of(tab, "#tally") == "You grab 3 of 3 brass rings and hit 0 poles."
  play_music(tab)
  expect text_of(tab, ".receipt b") == "100 | 300 | -200 | This round | 200"
  expect text_of(tab, "#score") == "600"
}

test "a miss isn't explained until the music has played, or the fortune teller is asked" {
  set_time_limit(2m)
  tab = open_round(2)
  draw(tab, [at(2850, 90)])
  expect not tab.screen().contains("You miss")

  // The button takes no press just after "Next round".
  wait(500ms)
  tab.click("Start the music")
  wait(5s)
  expect tab.is_visible("The music is playing…") and not tab.screen().contains("You miss")
  wait(3s)
  expect tab.screen().contains("You miss")
  expect text_of(tab, "#ending") == "You miss the Zebra by 2.33 m."

  tab.click("Try again")
  expect not tab.screen().contains("You miss")
  tab.click("Ask the fortune teller")
  expect text_of(tab, "#ending") == "You miss the Zebra by 2.33 m."
}
