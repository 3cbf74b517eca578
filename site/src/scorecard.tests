// The end of a game, and the best score.
import test_tabs { css, wait }
import ./helpers { dash_through, laptop, lose_game, open_fair, play_to, text_of }
import ./rules/game { Game }
import ./rules/samples { at }

with test_tabs

test "five perfect dashes win the game, and the best score is kept" {
  set_time_limit(4m)
  tab = open_fair()
  var game = Game(helpers.seed)
  for _ in 1..=5 { dash_through(tab, edit game) }

  tab.click("See your scorecard")
  expect tab.is_visible("The last one riding!")
  expect text_of(tab, "#total") == "2,000 points on carousel no. 12. Your best is 2,000."
  for i, row in tab.texts(css("tbody tr")) {
    win = game.wins[i]
    expect row == "{i + 1} {win.robbed.animal.title} {win.left_standing.title} 3 of 3 400"
  }

  expect tab.count(css("tbody tr")) == 5

  tab.click("Copy a challenge")
  copied = tab.copied() else ""
  expect copied.starts_with("I scored 2,000 at") and copied.ends_with("/?carousel=12")

  tab.click("New carousel")
  expect text_of(tab, "#round") == "1 of 5" and text_of(tab, "#score") == "0"
  expect tab.address() != "/?carousel=12" and tab.stored(:local, "best") == "2000"
}

test "three losses end the game, without harming the best score" {
  set_time_limit(4m)
  tab = open_fair()
  tab.store(:local, "best", "750")
  seats = text_of(tab, ".seats li")
  lose_game(tab)
  tab.click("See your scorecard")
  expect tab.is_visible("Out of tickets") and tab.is_visible("You didn't get a seat this time.")
  expect text_of(tab, "#total") == "0 points on carousel no. 12. Your best is 750."

  tab.press("escape")
  wait(1s)
  tab.click("See your scorecard")
  tab.click("Same carousel")
  expect tab.name_of(css(".tickets")) == "3 left" and text_of(tab, ".seats li") == seats
  expect text_of(tab, "#line-time") == "0.00s"
}

test "a game that's lost in round 2 has a row for round 1, which names the rival who went out" {
  set_time_limit(4m)
  tab = open_fair(carousel: 11, window: laptop)
  play_to(tab, at(2900, 40))
  tab.click("Next round")
  lose_game(tab)
  tab.click("See your scorecard")
  expect tab.is_visible("Out of tickets")
  expect text_of(tab, "#total") == "100 points on carousel no. 11. Your best is 100."
  expect tab.texts(css("tbody tr")) == ["1 Unicorn Felix 0 of 3 100"]
}
