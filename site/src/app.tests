import test_tabs
import ./helpers { color_at, draw, first_deal, line_cream, open_fair, pole_red, text_of }
import ./rules/carousel { Ring }
import ./rules/samples { at }

with test_tabs

test "the still picture shows each pole where it starts" {
  tab = open_fair()
  for pole in first_deal().round.poles { expect color_at(tab, "#above", pole.home) == pole_red }
}

test "each ring's view turns a step back by as far as that ring has gone" {
  tab = open_fair()
  draw(tab, [at(3250, 90)])
  for (ring, tick) in [(Ring.outer, 20), (Ring.middle, 45), (Ring.inner, 60)] {
    tab.click(ring.title)
    speed = first_deal().round.carousel.speed(ring)
    step = at(9300 - 100 * tick, 90)
    expect color_at(tab, "#above", step) == line_cream
    expect color_at(tab, "#riding", step, turn: -speed * tick) == line_cream
    expect color_at(tab, "#riding", step) != line_cream
  }
}

test "the second view changes rings with the line, until that's turned off" {
  tab = open_fair()
  draw(tab, [at(5000, 90)])
  expect text_of(tab, "[aria-selected=true]") == "Middle"
  tab.click("Change rings as I draw")
  draw(tab, [at(3000, 90)])
  expect text_of(tab, "[aria-selected=true]") == "Middle"
}

test "muting outlasts a reload" {
  tab = open_fair()
  tab.click("Turn the sound off")
  tab.reload()
  expect tab.is_visible("Turn the sound on")
}

test "nothing breaks under random presses" {
  set_time_limit(120s)
  tab = open_fair()
  draw(tab, [at(3250, 90)])
  tab.run_random_steps(40)
}

test "each rival's bent line ends on their animal, and they walk it in both views" {
  tab = open_fair()
  round = first_deal().round
  for rival in round.rivals {
    tab.click(rival.mount.ring.title)
    tab.type("Time", "0")
    expect color_at(tab, "#riding", rival.mount.home) == "#1a0f24"

    tab.type("Time", "12")
    turn = -round.carousel.speed(rival.mount.ring) * 12
    expect color_at(tab, "#above", rival.route.spots[12]) == rival.character.color
    expect color_at(tab, "#riding", rival.route.spots[12], turn: turn) == rival.character.color
  }
}
