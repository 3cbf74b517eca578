// What a win scores and a loss costs, and how the main button leads on from each.
import test_tabs { css, wait }
import ./helpers { draw, first_deal, laptop, open_fair, play_music, seat_times, text_of, trace }
import ./rules/samples { at }

with test_tabs

test "a win is scored, and the next round has a seat fewer and a fresh line" {
  set_time_limit(120s)
  tab = open_fair()
  expect text_of(tab, "#round") == "1 of 5" and text_of(tab, "#score") == "0"
  expect tab.texts(css(".seats li")) == first_deal().round.rivals.map(rival => {
    seconds = (F64(rival.route.spots.size - 1) / 30.0).to_fixed(2)
    "{rival.character.animal.title} {rival.character.title} due at {seconds}s"
  })

  trace(tab, first_deal().perfect_dash)
  play_music(tab)
  expect text_of(tab, ".receipt li") == "A seat 100 | 3 brass rings 300 | This round 400"
  expect text_of(tab, "#score") == "400"
  expect tab.count(css(".seats li"), showing: "You sat") == 1
  tab.type("Time", "30")
  expect tab.count(css(".seats li"), showing: "due at") == 5

  tab.double_click("Next round")
  expect text_of(tab, "#round") == "2 of 5" and tab.count(css(".seats li")) == 4
  expect text_of(tab, "#line-time") == "0.00s" and tab.is_disabled("Undo")
}

test "a rival who's robbed may take another's seat, and then that one is out" {
  set_time_limit(2m)
  tab = open_fair(carousel: 11, window: laptop)
  draw(tab, [at(2900, 40)])
  expect text_of(tab, "#line-time") == "2.57s"
  play_music(tab)
  expect text_of(tab, "#ending")
    == "You reach the Unicorn at 2.57s, 1.40s before Zita. Felix is out."
  expect text_of(tab, "#score") == "100"
    and tab.texts(css(".seats li")).has("Stag Zita sat at 5.17s")

  tab.click("Next round")
  expect seat_times(tab)
    == "Zita due at 4.03s | Otto due at 4.60s | Mabel due at 5.00s | Bruno due at 6.40s"
}

test "a loss costs a ticket, and keeps the line so that it can be mended" {
  set_time_limit(120s)
  tab = open_fair()
  draw(tab, [at(8650, 90)])
  play_music(tab)
  expect tab.is_visible("Left standing") and tab.name_of(css(".tickets")) == "2 left"

  // Looking back over the round doesn't count it again.
  tab.type("Time", "10")
  tab.type("Time", "{first_deal().round.music}")
  tab.click("Try again")
  expect text_of(tab, "#round") == "1 of 5" and tab.name_of(css(".tickets")) == "2 left"
  expect text_of(tab, "#line-time") == "0.20s"
}

test "a double click on Try again doesn't spend another ticket" {
  set_time_limit(120s)
  tab = open_fair()
  draw(tab, [at(8650, 90)])
  play_music(tab)
  tab.double_click("Try again")
  expect tab.is_enabled("Clear")
}

test "holding Enter down spends only one ticket" {
  set_time_limit(2m)
  tab = open_fair(carousel: 7)
  draw(tab, [at(2900, 40)])
  tab.focus("Start the music")
  if each(false, true) { tab.key_down("shift") }
  tab.key_down("enter")
  for _ in 0..30 {
    wait(1s)
    tab.key_repeat("enter")
  }

  expect tab.name_of(css(".tickets")) == "2 left" and tab.is_visible("Try again")
}

test "holding G down spends only one ticket" {
  set_time_limit(2m)
  tab = open_fair(carousel: 7, window: laptop)
  draw(tab, [at(2900, 40)])
  tab.key_down("g")
  for _ in 0..30 {
    wait(1s)
    tab.key_repeat("g")
  }

  expect tab.name_of(css(".tickets")) == "2 left" and text_of(tab, ".go") == "Try again"
}
