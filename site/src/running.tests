// What happens while the music plays, and what the timeline shows of it.
import test_tabs { wait }
import ./helpers {
  color_at, draw, expect_pins_at, first_deal, open_fair, play_music, players_hat, text_of,
}
import ./rules/game { Game }
import ./rules/samples { at }

with test_tabs

test "the line can't be changed while the music plays, which waits for a hidden tab" {
  tab = open_fair()
  draw(tab, [at(6250, 90)])
  tab.click("Start the music")
  draw(tab, [at(3250, 90)])
  expect text_of(tab, "#line-time") == "1.00s"
  expect tab.is_disabled("Undo") and tab.is_disabled("Clear") and tab.is_disabled("Time")

  tab.hide()
  wait(1m)
  tab.show()
  wait(1s)
  expect tab.is_visible("The music is playing…")
}

test "the timeline pins each walker where their line ends" {
  tab = open_fair()
  round = first_deal().round
  draw(tab, [at(3250, 90)])
  ticks = round.rivals.map(rival => rival.route.spots.size - 1) + [60]
  expect_pins_at(tab, ticks, round.music)
}

test "a pole holds the player up in both views, and costs points" {
  set_time_limit(120s)
  tab = open_fair(carousel: 7)
  draw(tab, [at(3250, 90)])
  play_music(tab)
  expect text_of(tab, ".receipt li") == "A seat 100 | 1 pole -30 | This round 70"

  // After 21 ticks on the floor, the player has taken only 57 steps by tick 78.
  tab.type("Time", "78")
  speed = Game(7).deal.round.carousel.inner
  expect color_at(tab, "#above", at(3600, 90)) == players_hat
  expect color_at(tab, "#riding", at(3600, 90), turn: -speed * 78) == players_hat
}

test "starting the music in the middle of a stroke ends the stroke" {
  tab = open_fair()
  helpers.point_at(tab, at(6250, 90))
  tab.pointer_down()
  tab.press("g")
  helpers.point_at(tab, at(3250, 90))
  tab.pointer_up()
  expect tab.is_visible("The music is playing…") and text_of(tab, "#line-time") == "1.00s"
}
