// Which carousel an address leads to.
import test_tabs { css, open_tab }
import ./helpers { lose_game, open_fair }

with test_tabs

test "an address with a bad carousel number still gives a game" {
  tab = open_tab("/?carousel={each("horse", "-4", "99999999999999999999")}")
  expect tab.count(css(".seats li")) == 5
}

test "a challenge promises the same first round and no more, and its link keeps that promise" {
  set_time_limit(4m)
  tab = open_fair(carousel: 7)
  first_round = tab.screen()
  lose_game(tab)
  tab.click("See your scorecard")
  tab.click("Copy a challenge")
  expect tab.is_visible(
    "Copied. The link starts with the same first round. Later rounds depend on who goes out."
  )

  (boast, link) = (tab.copied() else "").cut_text(" http")
  expect boast == "I scored 0 at Musical Chairs on the Carousel."
  (_, query) = (link else "").cut('?')
  expect query == "carousel=7"
  expect open_tab("/?{query else ""}", browser: "friend").screen() == first_round
}
