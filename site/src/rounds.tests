import test_tabs { css, wait }
import ./helpers { color_at, draw, first_deal, open_fair, play_music, players_hat, text_of, trace }
import ./rules/game { Game }
import ./rules/samples { at, win_round }

with test_tabs

test "a win is scored, and the next round has a seat fewer and a fresh line" {
  set_time_limit(120s)
  tab = open_fair()
  expect text_of(tab, "#round") == "1 of 5" and text_of(tab, "#score") == "0"
  expect tab.texts(css(".seats li")) == first_deal().round.rivals.map(rival => {
    seconds = (F64(rival.route.spots.size - 1) / 30.0).to_fixed(2)
    "{rival.character.animal.title} {rival.character.title} due at {seconds}s"
  })

  trace(tab, first_deal().perfect_dash)
  play_music(tab)
  expect text_of(tab, ".receipt li") == "A seat 100 | 3 brass rings 300 | This round 400"
  expect text_of(tab, "#score") == "400"
  expect tab.count(css(".seats li"), showing: "You sat") == 1
  tab.type("Time", "30")
  expect tab.count(css(".seats li"), showing: "due at") == 5

  tab.double_click("Next round")
  expect text_of(tab, "#round") == "2 of 5" and tab.count(css(".seats li")) == 4
  expect text_of(tab, "#line-time") == "0.00s" and tab.is_disabled("Undo")
}

test "a loss costs a ticket, and keeps the line so that it can be mended" {
  set_time_limit(120s)
  tab = open_fair()
  draw(tab, [at(8650, 90)])
  play_music(tab)
  expect tab.is_visible("Left standing") and tab.name_of(css(".tickets")) == "2 left"

  // Looking back over the round doesn't count it again.
  tab.type("Time", "10")
  tab.type("Time", "{first_deal().round.music}")
  tab.click("Try again")
  expect text_of(tab, "#round") == "1 of 5" and tab.name_of(css(".tickets")) == "2 left"
  expect text_of(tab, "#line-time") == "0.20s"
}

test "a double click on Try again doesn't spend another ticket" {
  set_time_limit(120s)
  tab = open_fair()
  draw(tab, [at(8650, 90)])
  play_music(tab)
  tab.double_click("Try again")
  expect tab.is_enabled("Clear")
}

test "the fortune teller is right, and after the first round she has to be asked" {
  set_time_limit(120s)
  tab = open_fair()
  var game = Game(helpers.seed)
  trace(tab, game.deal.perfect_dash)
  expect tab.is_visible("I foresee a seat")
  foretold = text_of(tab, "#ending")
  play_music(tab)
  expect text_of(tab, "#ending").starts_with(foretold)

  tab.click("Next round")
  win_round(edit game)
  trace(tab, game.deal.perfect_dash)
  expect not tab.is_visible("I foresee a seat") and tab.count(css("#ending")) == 0
  wait(1s)
  tab.click("Ask the fortune teller")
  expect text_of(tab, "#tally") == "You grab 3 of 3 brass rings and hit 0 poles."
  play_music(tab)
  expect text_of(tab, ".receipt b") == "100 | 300 | -200 | This round | 200"
  expect text_of(tab, "#score") == "600"
}

test "a perfect dash can be watched after a win, and isn't scored" {
  set_time_limit(120s)
  tab = open_fair()
  dash = first_deal().perfect_dash
  expect not tab.is_visible("Watch a perfect dash")
  draw(tab, [at(3250, 90)])
  play_music(tab)
  expect text_of(tab, "#score") == "100"

  tab.click("Watch a perfect dash")
  wait(8s)
  tab.type("Time", "110")
  expect color_at(tab, "#above", dash.after(110)) == players_hat
  expect text_of(tab, "#score") == "100" and text_of(tab, "#round") == "1 of 5"

  tab.click("Next round")
  expect tab.is_visible("Steal a seat") and not tab.is_visible("Watch a perfect dash")
}
