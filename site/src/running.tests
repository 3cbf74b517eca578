import test_tabs { wait }
import ./helpers {
  color_at, draw, first_deal, open_fair, play_music, players_hat, pole_red, text_of, trace,
}
import ./rules/samples { at }

with test_tabs

test "the slider shows the same moment in both views" {
  tab = open_fair()
  round = first_deal().round
  draw(tab, [at(3250, 90)])
  tab.click("Middle")
  tab.type("Time", "42")
  expect text_of(tab, "#clock") == "1.40 s"
  expect color_at(tab, "#above", at(5100, 90)) == players_hat
  expect color_at(tab, "#riding", at(5100, 90), turn: -round.carousel.middle * 42) == players_hat

  pole = round.poles.first_where(it => it.ring == :middle) else panic("every ring has a pole")
  expect color_at(tab, "#above", pole.home, turn: round.carousel.middle * 42) == pole_red
  expect color_at(tab, "#riding", pole.home) == pole_red
}

test "drawing goes back to the still picture" {
  tab = open_fair()
  tab.type("Time", "42")
  draw(tab, [at(3250, 90)])
  expect text_of(tab, "#clock") == "0.00 s"
}

test "the perfect dash can be drawn by hand" {
  tab = open_fair()
  expect tab.is_disabled("Start the music")
  trace(tab, first_deal().perfect_dash)
  play_music(tab)
  expect tab.is_visible("You have a seat!")
  expect text_of(tab, ".receipt span") == "A seat | 3 brass rings"
  expect text_of(tab, "#clock") == text_of(tab, "#music")
}

test "the line can't be changed while the music plays, which waits for a hidden tab" {
  tab = open_fair()
  draw(tab, [at(6250, 90)])
  tab.click("Start the music")
  draw(tab, [at(3250, 90)])
  expect text_of(tab, "#line-time") == "1.00 s"
  expect tab.is_disabled("Undo") and tab.is_disabled("Clear") and tab.is_disabled("Time")

  tab.hide()
  wait(1m)
  tab.show()
  wait(1s)
  expect tab.is_visible("The music is playing…")
}
