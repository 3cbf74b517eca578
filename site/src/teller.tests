// The fortune teller, who alone says how a line ends before the music has played.
import test_tabs { css, wait }
import ./helpers { dash_through, draw, laptop, open_fair, open_round, play_music, text_of, trace }
import ./rules/game { Game }
import ./rules/samples { at, win_round }

with test_tabs

test "the fortune teller is right, and after the first round she has to be asked" {
  set_time_limit(120s)
  tab = open_fair()
  var game = Game(helpers.seed)
  trace(tab, game.deal.perfect_dash)
  expect tab.is_visible("I foresee a seat")
  foretold = text_of(tab, "#ending")
  play_music(tab)
  expect text_of(tab, "#ending").starts_with(foretold)

  tab.click("Next round")
  win_round(edit game)
  trace(tab, game.deal.perfect_dash)
  expect not tab.is_visible("I foresee a seat") and tab.count(css("#ending")) == 0
  wait(1s)
  tab.click("Ask the fortune teller")
  expect text_of(tab, "#tally") == "You grab 3 of 3 brass rings and hit 0 poles."
  play_music(tab)
  expect text_of(tab, ".receipt b") == "100 | 300 | -200 | This round | 200"
  expect text_of(tab, "#score") == "600"
}

test "a miss isn't explained until the music has played, or the fortune teller is asked" {
  set_time_limit(2m)
  tab = open_round(2)
  draw(tab, [at(2850, 90)])
  expect not tab.screen().contains("You miss")

  // The button takes no press just after "Next round".
  wait(500ms)
  tab.click("Start the music")
  wait(5s)
  expect tab.is_visible("The music is playing…") and not tab.screen().contains("You miss")
  wait(3s)
  expect tab.screen().contains("You miss")
  expect text_of(tab, "#ending") == "You miss the Zebra by 2.33 m."

  tab.click("Try again")
  expect not tab.screen().contains("You miss")
  tab.click("Ask the fortune teller")
  expect text_of(tab, "#ending") == "You miss the Zebra by 2.33 m."
}

test "once she's asked she stays for a retry, takes her half once, and leaves with the round" {
  set_time_limit(4m)
  tab = open_fair(carousel: 7, window: laptop)
  var game = Game(7)
  dash_through(tab, edit game)
  expect text_of(tab, "#score") == "400"

  tab.click("Ask the fortune teller")
  draw(tab, [at(7300, 70)])
  expect text_of(tab, "#ending") == "You reach the Unicorn at 4.20s, 0.03s after Zita."
  play_music(tab)
  tab.click("Try again")
  expect text_of(tab, "#ending") == "You reach the Unicorn at 4.20s, 0.17s before Zita."
  play_music(tab)
  expect text_of(tab, ".receipt li")
    == "A seat 100 | Photo finish 50 | Fortune teller's half -75 | This round 75"
  expect text_of(tab, "#score") == "475"

  tab.click("Next round")
  expect text_of(tab, "#round") == "3 of 5" and tab.name_of(css(".tickets")) == "2 left"
  expect tab.is_enabled("Ask the fortune teller")
}
