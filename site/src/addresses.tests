// Which carousel an address leads to.
import test_tabs { css, open_tab }
import ./helpers { laptop, lose_game, open_fair, play_to, seat_times, text_of }
import ./rules/samples { at }

with test_tabs

test "the first and the last numbers each have their own carousel" {
  (number, times) = each(
    (1, ["4.10s", "4.80s", "5.20s", "5.67s", "6.17s"]),
    (99_999, ["4.23s", "4.63s", "5.17s", "5.67s", "6.13s"]),
  )

  tab = open_fair(carousel: number, window: laptop)
  expect tab.texts(css(".seats span")).map(due => due.cut_text(" due at ").1 else "") == times
}

test "a number that's just out of range opens a random carousel" {
  tab = open_fair(carousel: each(0, 100_000), window: laptop)
  first = seat_times(tab)
  expect tab.count(css(".seats li")) == 5
  tab.reload()
  expect tab.count(css(".seats li")) == 5 and seat_times(tab) != first
}

test "an address with a bad carousel number still gives a game" {
  tab = open_tab("/?carousel={each("horse", "-4", "99999999999999999999")}")
  expect tab.count(css(".seats li")) == 5
}

test "a carousel's second round depends on who went out in its first" {
  set_time_limit(2m)
  (tip, ending, score, times) = each(
    (
      at(2900, 90),
      "You reach the Stag at 2.83s, 2.80s before Felix. Felix is out.",
      "70",
      "Zita due at 4.13s | Otto due at 4.47s | Mabel due at 4.97s | Bruno due at 6.17s",
    ),
    (
      at(5100, 70),
      "You reach the Zebra at 4.30s, 0.20s before Otto. Otto is out.",
      "150",
      "Zita due at 4.10s | Mabel due at 5.00s | Felix due at 5.60s | Bruno due at 6.37s",
    ),
  )

  tab = open_fair(carousel: 7, window: laptop)
  play_to(tab, tip)
  expect text_of(tab, "#ending") == ending and text_of(tab, "#score") == score
  tab.click("Next round")
  expect seat_times(tab) == times
}

test "a challenge promises the same first round and no more, and its link keeps that promise" {
  set_time_limit(4m)
  tab = open_fair(carousel: 7)
  first_round = tab.screen()
  lose_game(tab)
  tab.click("See your scorecard")
  tab.click("Copy a challenge")
  expect tab.is_visible(
    "Copied. The link starts with the same first round. Later rounds depend on who goes out."
  )

  (boast, link) = (tab.copied() else "").cut_text(" http")
  expect boast == "I scored 0 at Musical Chairs on the Carousel."
  (_, query) = (link else "").cut('?')
  expect query == "carousel=7"
  expect open_tab("/?{query else ""}", browser: "friend").screen() == first_round
}
