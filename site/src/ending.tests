import test_tabs { css, open_tab, wait }
import ./helpers { dash_through, lose_game, open_fair, text_of }
import ./rules/game { Game }

with test_tabs

test "five perfect dashes win the game, and the best score is kept" {
  set_time_limit(4m)
  tab = open_fair()
  var game = Game(helpers.seed)
  for _ in 1..=5 { dash_through(tab, edit game) }

  tab.click("See your scorecard")
  expect tab.is_visible("The last one riding!")
  expect text_of(tab, "#total") == "2,000 points on carousel no. 12. Your best is 2,000."
  for i, row in tab.texts(css("tbody tr")) {
    win = game.wins[i]
    expect row == "{i + 1} {win.robbed.animal.title} {win.left_standing.title} 3 of 3 400"
  }

  expect tab.count(css("tbody tr")) == 5

  tab.click("Copy a challenge")
  copied = tab.copied() else ""
  expect copied.starts_with("I scored 2,000 at") and copied.ends_with("/?carousel=12")

  tab.click("New carousel")
  expect text_of(tab, "#round") == "1 of 5" and text_of(tab, "#score") == "0"
  expect tab.address() != "/?carousel=12" and tab.stored(:local, "best") == "2000"
}

test "three losses end the game, without harming the best score" {
  set_time_limit(4m)
  tab = open_fair()
  tab.store(:local, "best", "750")
  seats = text_of(tab, ".seats li")
  lose_game(tab)
  tab.click("See your scorecard")
  expect tab.is_visible("Out of tickets") and tab.is_visible("You didn't get a seat this time.")
  expect text_of(tab, "#total") == "0 points on carousel no. 12. Your best is 750."

  tab.press("escape")
  wait(1s)
  tab.click("See your scorecard")
  tab.click("Same carousel")
  expect tab.name_of(css(".tickets")) == "3 left" and text_of(tab, ".seats li") == seats
  expect text_of(tab, "#line-time") == "0.00s"
}

test "a challenge promises the same first round and no more, and its link keeps that promise" {
  set_time_limit(4m)
  tab = open_fair(carousel: 7)
  first_round = tab.screen()
  lose_game(tab)
  tab.click("See your scorecard")
  tab.click("Copy a challenge")
  expect tab.is_visible(
    "Copied. The link starts with the same first round. Later rounds depend on who goes out."
  )

  (boast, link) = (tab.copied() else "").cut_text(" http")
  expect boast == "I scored 0 at Musical Chairs on the Carousel."
  (_, query) = (link else "").cut('?')
  expect query == "carousel=7"
  expect open_tab("/?{query else ""}", browser: "friend").screen() == first_round
}

test "an address with a bad carousel number still gives a game" {
  tab = open_tab("/?carousel={each("horse", "-4", "99999999999999999999")}")
  expect tab.count(css(".seats li")) == 5
}
