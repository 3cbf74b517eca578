import test_tabs { BrowserTab, css, wait }
import ./helpers {
  color_at, draw, expect_pins_at, first_deal, open_fair, play_music, players_hat, pole_red, text_of,
  trace,
}
import ./rules/game { Game }
import ./rules/samples { at }
import ./rules/spot { Point }

with test_tabs

const brass_gold = "#ffc93c"

test "the slider shows the same moment in both views" {
  tab = open_fair()
  round = first_deal().round
  draw(tab, [at(3250, 90)])
  tab.click("Middle")
  tab.type("Time", "42")
  expect text_of(tab, "#clock") == "1.40s"
  expect color_at(tab, "#above", at(5100, 90)) == players_hat
  expect color_at(tab, "#riding", at(5100, 90), turn: -round.carousel.middle * 42) == players_hat

  // The player is painted over the poles, so move them out of the way.
  tab.click("Clear")
  tab.type("Time", "42")
  pole = round.poles.first_where(it => it.ring == :middle) else panic("every ring has a pole")
  expect color_at(tab, "#above", pole.home, turn: round.carousel.middle * 42) == pole_red
  expect color_at(tab, "#riding", pole.home) == pole_red
}

test "drawing goes back to the still picture" {
  tab = open_fair()
  tab.type("Time", "42")
  draw(tab, [at(3250, 90)])
  expect text_of(tab, "#clock") == "0.00s"
}

test "the perfect dash can be drawn by hand" {
  set_time_limit(120s)
  tab = open_fair()
  expect tab.is_disabled("Start the music")
  trace(tab, first_deal().perfect_dash)
  play_music(tab)
  expect tab.is_visible("You have a seat!")
  expect text_of(tab, ".receipt span") == "A seat | 3 brass rings"
  expect text_of(tab, "#clock") == text_of(tab, "#music")
}

// The first brass ring's right side, which has no glint on it.
fn brass_color(tab: BrowserTab, tick: Int) -> Text {
  round = first_deal().round
  center = round.brass[0].home.turned(round.carousel.speed(round.brass[0].ring) * tick)
  tab.type("Time", "{tick}")
  color_at(tab, "#above", (center.point() + Point { x: 310.0 }).spot())
}

test "a brass ring is there until it's grabbed" {
  set_time_limit(120s)
  tab = open_fair()
  music = first_deal().round.music
  expect brass_color(tab, music) == brass_gold
  trace(tab, first_deal().perfect_dash)
  play_music(tab)
  expect brass_color(tab, 5) == brass_gold
  expect brass_color(tab, music) != brass_gold
}

test "the line can't be changed while the music plays, which waits for a hidden tab" {
  tab = open_fair()
  draw(tab, [at(6250, 90)])
  tab.click("Start the music")
  draw(tab, [at(3250, 90)])
  expect text_of(tab, "#line-time") == "1.00s"
  expect tab.is_disabled("Undo") and tab.is_disabled("Clear") and tab.is_disabled("Time")

  tab.hide()
  wait(1m)
  tab.show()
  wait(1s)
  expect tab.is_visible("The music is playing…")
}

test "a brass ring's ghost is where the ring will be at the line's tip" {
  tab = open_fair()
  round = first_deal().round
  center = round.brass[0].home.turned(round.carousel.speed(round.brass[0].ring) * 60)
  (x, y) = helpers.pixel(tab, "#above", (center.point() + Point { x: 310.0 }).spot())
  expect tab.color_at(css("#above"), x, y).g < 120
  draw(tab, [at(3250, 90)])

  // A ghost is gold, with a little of the boards showing through.
  ghost = tab.color_at(css("#above"), x, y)
  expect ghost.r > 225 and ghost.g > 175 and ghost.b < 80
}

test "the timeline pins each walker where their line ends" {
  tab = open_fair()
  round = first_deal().round
  draw(tab, [at(3250, 90)])
  ticks = round.rivals.map(rival => rival.route.spots.size - 1) + [60]
  expect_pins_at(tab, ticks, round.music)
}

test "a pole holds the player up in both views, and costs points" {
  set_time_limit(120s)
  tab = open_fair(carousel: 7)
  draw(tab, [at(3250, 90)])
  play_music(tab)
  expect text_of(tab, ".receipt li") == "A seat 100 | 1 pole -30 | This round 70"

  // After 21 ticks on the floor, the player has taken only 57 steps by tick 78.
  tab.type("Time", "78")
  speed = Game(7).deal.round.carousel.inner
  expect color_at(tab, "#above", at(3600, 90)) == players_hat
  expect color_at(tab, "#riding", at(3600, 90), turn: -speed * 78) == players_hat
}

test "starting the music in the middle of a stroke ends the stroke" {
  tab = open_fair()
  helpers.point_at(tab, at(6250, 90))
  tab.pointer_down()
  tab.press("g")
  helpers.point_at(tab, at(3250, 90))
  tab.pointer_up()
  expect tab.is_visible("The music is playing…") and text_of(tab, "#line-time") == "1.00s"
}
