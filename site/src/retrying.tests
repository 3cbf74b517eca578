// A retry, as the page shows it.
import test_tabs { css, wait }
import ./helpers {
  color_at, draw, expect_pins_at, laptop, losing_tip, open_fair, open_round, play_music, play_to,
  players_hat, seat_times, text_of, trace,
}
import ./rules/game { Game }
import ./rules/samples { at, straight_to }

with test_tabs

const notice = "You have a 0.2s head start."
const promise = "You lose a ticket. Next try, you get a 0.2s head start."

// On carousel 7, a line to this spot loses a first try and wins a second.
const near_miss = at(2900, 40)

test "a near miss is promised a head start, and then wins by it" {
  set_time_limit(2m)
  tab = open_fair(carousel: 7)
  expect not tab.screen().contains("head start")
  play_to(tab, near_miss)
  expect tab.texts(css(".barker p")) == [
    "You reach the Unicorn at 4.30s, 0.13s after Zita.",
    "You grab 0 of 3 brass rings and hit 0 poles.",
    promise,
  ]
  expect tab.is_visible("Zita sat at 4.17s") and not tab.is_visible(notice)

  tab.click("Try again")
  expect tab.is_visible(notice) and text_of(tab, "#line-time") == "2.57s"
  expect seat_times(tab)
    == "Zita due at 4.37s | Otto due at 4.70s | Mabel due at 5.37s | Felix due at 5.83s | Bruno due at 6.50s"
  for button in ["Clear", "Undo"] {
    tab.click(button)
    expect tab.is_visible(notice)
  }

  won = "You reach the Unicorn at 4.30s, 0.07s before Zita."
  expect text_of(tab, "#ending") == won
  play_music(tab)
  expect text_of(tab, ".barker p") == "{won} Zita is out."
  expect text_of(tab, ".receipt li") == "A seat 100 | Photo finish 50 | This round 150"
}

test "the pictures and the pins go by the rivals' new times" {
  set_time_limit(2m)
  tab = open_fair(carousel: 7)
  first = Game(7).deal.round
  play_to(tab, near_miss)
  tab.click("Try again")
  expect_pins_at(tab, [131, 141, 161, 175, 195, 77], first.music)

  // A hat reaches under four steps from its middle, so this tells the two tries apart.
  route = straight_to(first, :inner, 40)
  for tick in [6, 18] {
    tab.type("Time", "{tick}")
    expect color_at(tab, "#above", route.spots[tick]) == players_hat
    for rival in first.rivals {
      tab.click(rival.mount.ring.title)
      spot = rival.route.spots[tick - 6]
      turn = -first.carousel.speed(rival.mount.ring) * tick
      expect color_at(tab, "#above", spot) == rival.character.color
      expect color_at(tab, "#riding", spot, turn: turn) == rival.character.color
    }
  }

  // In its ring's view, a line now ends six ticks' turn behind its animal. The player's would cover
  // the end of Felix's.
  tab.click("Clear")
  for rival in first.rivals {
    tab.click(rival.mount.ring.title)
    turn = -first.carousel.speed(rival.mount.ring) * (rival.route.ticks() + 6)
    expect color_at(tab, "#riding", rival.route.tip(), turn: turn) == "#1a0f24"
  }
}

test "the next round starts level, and its own retry is foretold and scored by the new times" {
  set_time_limit(4m)
  tab = open_fair(carousel: 7)
  play_to(tab, near_miss)
  tab.click("Try again")
  tab.click("Clear")
  trace(tab, Game(7).deal.perfect_dash)
  play_music(tab)
  expect text_of(tab, "#score") == "400"

  tab.click("Next round")
  expect not tab.screen().contains("head start")
  expect seat_times(tab)
    == "Zita due at 4.17s | Otto due at 4.77s | Felix due at 5.57s | Bruno due at 6.03s"

  draw(tab, [at(7300, 70)])
  play_music(tab)
  expect text_of(tab, "#ending").starts_with("You reach the Unicorn at 4.20s, 0.03s after Zita.")
  tab.click("Try again")
  expect tab.is_visible(notice) and tab.count(css("#ending")) == 0
  tab.click("Ask the fortune teller")
  expect text_of(tab, "#ending") == "You reach the Unicorn at 4.20s, 0.17s before Zita."
  play_music(tab)
  expect text_of(tab, "#score") == "475"
}

test "a third try is like the second, and so is the perfect dash after it, but not a new game" {
  set_time_limit(4m)
  tab = open_round(3)
  draw(tab, [at(7250, 90)])
  for i, late in ["2.23s", "2.03s", "2.03s"] {
    if i > 0 { tab.click("Try again") }
    play_music(tab)
    expect text_of(tab, "#ending").starts_with("You reach the Zebra at 6.77s, {late} after Otto.")
    expect text_of(tab, "#ticket") == if i < 2 { promise } else { "You lose a ticket." }
  }

  tab.click("Watch a perfect dash")
  wait(8s)
  expect tab.is_visible("Otto sat at 4.73s")

  tab.click("See your scorecard")
  tab.click("Same carousel")
  expect tab.is_visible("Zita due at 4.17s") and not tab.screen().contains("head start")
}

test "a rival who can't be on time is later still, and the longer music lasts to the game's end" {
  set_time_limit(4m)
  tab = open_fair(carousel: 17_010, window: laptop)
  for tip in [at(5100, 20), at(7300, 195), at(5100, 215), at(2900, 145)] {
    play_to(tab, tip)
    tab.click("Next round")
  }

  expect text_of(tab, "#score") == "1,170"
  expect seat_times(tab) == "Otto due at 4.07s" and text_of(tab, "#music") == "5.00s"
  play_to(tab, losing_tip)
  for _ in 0..2 {
    tab.click("Try again")
    expect tab.is_visible(notice)
    expect seat_times(tab) == "Otto due at 6.17s" and text_of(tab, "#music") == "7.00s"
    play_music(tab)
  }

  tab.click("Watch a perfect dash")
  expect text_of(tab, ".above header p") == "This dash takes 3.67s"
  wait(8s)
  tab.click("Back to your run")
  expect text_of(tab, "#clock") == "7.00s" and seat_times(tab) == "Otto sat at 6.17s"
}
