// No claim says what's painted, so these read it back from both canvases.
import test_tabs { BrowserTab, css, wait }
import ./helpers {
  brightness, color_at, draw, first_deal, line_cream, open_fair, pixel, play_music, players_hat,
  pole_red, text_of, trace,
}
import ./rules/carousel { Fixture, Ring }
import ./rules/game { Game }
import ./rules/ride { Ride }
import ./rules/route { Route }
import ./rules/samples { at }
import ./rules/spot { Point, Spot }

with test_tabs

test "the still picture shows each pole where it starts" {
  tab = open_fair()
  for pole in first_deal().round.poles { expect color_at(tab, "#above", pole.home) == pole_red }
}

test "each ring's view turns a step back by as far as that ring has gone" {
  tab = open_fair()
  draw(tab, [at(3250, 90)])
  for (ring, tick) in [(Ring.outer, 20), (Ring.middle, 45), (Ring.inner, 60)] {
    tab.click(ring.title)
    speed = first_deal().round.carousel.speed(ring)
    step = at(9300 - 100 * tick, 90)
    expect color_at(tab, "#above", step) == line_cream
    expect color_at(tab, "#riding", step, turn: -speed * tick) == line_cream
    expect color_at(tab, "#riding", step) != line_cream
  }
}

test "each rival's bent line ends on their animal, and they walk it in both views" {
  tab = open_fair()
  round = first_deal().round
  for rival in round.rivals {
    tab.click(rival.mount.ring.title)
    tab.type("Time", "0")
    expect color_at(tab, "#riding", rival.mount.home) == "#1a0f24"

    tab.type("Time", "12")
    turn = -round.carousel.speed(rival.mount.ring) * 12
    expect color_at(tab, "#above", rival.route.spots[12]) == rival.character.color
    expect color_at(tab, "#riding", rival.route.spots[12], turn: turn) == rival.character.color
  }
}

test "the slider shows the same moment in both views" {
  tab = open_fair()
  round = first_deal().round
  draw(tab, [at(3250, 90)])
  tab.click("Middle")
  tab.type("Time", "42")
  expect text_of(tab, "#clock") == "1.40s"
  expect color_at(tab, "#above", at(5100, 90)) == players_hat
  expect color_at(tab, "#riding", at(5100, 90), turn: -round.carousel.middle * 42) == players_hat

  // The player is painted over the poles, so move them out of the way.
  tab.click("Clear")
  tab.type("Time", "42")
  pole = round.poles.first_where(it => it.ring == :middle) else panic("every ring has a pole")
  expect color_at(tab, "#above", pole.home, turn: round.carousel.middle * 42) == pole_red
  expect color_at(tab, "#riding", pole.home) == pole_red
}

test "the second view changes rings with the line, until that's turned off" {
  tab = open_fair()
  draw(tab, [at(5000, 90)])
  expect text_of(tab, "[aria-selected=true]") == "Middle"
  tab.click("Change rings as I draw")
  draw(tab, [at(3000, 90)])
  expect text_of(tab, "[aria-selected=true]") == "Middle"
}

// A spot on an animal in the still picture, by how far it is ahead of its middle and above it.
fn on_animal(mount: Fixture, ahead: Int, above: Int) -> Spot {
  way = if first_deal().round.carousel.speed(mount.ring) < 0 { -1 } else { 1 }
  Point { x: F64(mount.home.radius + above), y: F64(way * ahead) }.spot().turned(mount.home.angle)
}

// An animal's saddle and tail have the color of the rival who's running for it.
test "both pictures show each animal where it is at that tick" {
  tab = open_fair()
  round = first_deal().round
  tab.type("Time", "9")
  for rival in round.rivals {
    tab.click(rival.mount.ring.title)
    turn = round.carousel.speed(rival.mount.ring) * 9
    saddle = on_animal(rival.mount, -70, -85)
    expect color_at(tab, "#above", saddle, turn: turn) == rival.character.color

    // In the ring's view the saddle is hidden by the end of the rival's line, so look for the tail.
    expect color_at(tab, "#riding", on_animal(rival.mount, -680, 0)) == rival.character.color
  }
}

// The perfect dash takes Otto's zebra, and everyone else gets their own animal.
test "both pictures and the list agree on who rides each animal, and on who's out" {
  set_time_limit(120s)
  tab = open_fair()
  round = first_deal().round
  trace(tab, first_deal().perfect_dash)
  play_music(tab)
  expect tab.texts(css(".seats li")) == [
    "Unicorn Zita sat at 4.37s",
    "Zebra You sat at {text_of(tab, "#line-time")}",
    "Pegasus Mabel sat at 5.13s",
    "Stag Felix sat at 5.83s",
    "Pony Bruno sat at 6.20s",
  ]
  expect text_of(tab, "#ending").ends_with("Otto is out.")

  for rival in round.rivals {
    tab.click(rival.mount.ring.title)
    hat = if rival.character == :otto { players_hat } else { rival.character.color }
    head = on_animal(rival.mount, -70, 610)
    turn = round.carousel.speed(rival.mount.ring) * round.music
    expect color_at(tab, "#above", head, turn: turn) == hat
    expect color_at(tab, "#riding", head) == hat
  }

  tab.click("Next round")
  expect text_of(tab, ".seats b") == "Unicorn | Pegasus | Stag | Pony"
}

test "the spotlight finds the rival with no seat in both pictures, once the music has stopped" {
  set_time_limit(120s)
  tab = open_fair()
  round = first_deal().round
  trace(tab, first_deal().perfect_dash)
  tab.click("Inner")
  for (canvas, turn) in [("#above", 0), ("#riding", -round.carousel.inner * round.music)] {
    beside_otto = (round.rivals[1].route.tip().turned(turn).point() + Point { x: 1250.0 }).spot()
    tab.type("Time", "{round.music - 1}")
    unlit = brightness(tab, canvas, beside_otto)
    tab.type("Time", "{round.music}")
    expect brightness(tab, canvas, beside_otto) > unlit + 25
  }
}

test "an animal's ghost is where the animal will be at the line's tip" {
  tab = open_fair()
  round = first_deal().round
  saddle = round.rivals[3].mount.home.turned(round.carousel.outer * 60)
  expect brightness(tab, "#above", saddle) < 100
  draw(tab, [at(3250, 90)])
  expect brightness(tab, "#above", saddle) > 180
}

test "a brass ring's ghost is where the ring will be at the line's tip" {
  tab = open_fair()
  round = first_deal().round
  center = round.brass[0].home.turned(round.carousel.speed(round.brass[0].ring) * 60)
  (x, y) = pixel(tab, "#above", (center.point() + Point { x: 310.0 }).spot())
  expect tab.color_at(css("#above"), x, y).g < 120
  draw(tab, [at(3250, 90)])

  // A ghost is gold, with a little of the boards showing through.
  ghost = tab.color_at(css("#above"), x, y)
  expect ghost.r > 225 and ghost.g > 175 and ghost.b < 80
}

const brass_gold = "#ffc93c"

// The first brass ring's right side, which has no glint on it.
fn brass_color(tab: BrowserTab, tick: Int) -> Text {
  round = first_deal().round
  center = round.brass[0].home.turned(round.carousel.speed(round.brass[0].ring) * tick)
  tab.type("Time", "{tick}")
  color_at(tab, "#above", (center.point() + Point { x: 310.0 }).spot())
}

test "a brass ring is there until it's grabbed" {
  set_time_limit(120s)
  tab = open_fair()
  music = first_deal().round.music
  expect brass_color(tab, music) == brass_gold
  trace(tab, first_deal().perfect_dash)
  play_music(tab)
  expect brass_color(tab, 5) == brass_gold
  expect brass_color(tab, music) != brass_gold
}

test "the two pictures keep in step while the music plays" {
  tab = open_fair()
  speed = first_deal().round.carousel.outer
  draw(tab, [at(3250, 90)])
  tab.click("Outer")
  tab.click("Start the music")
  var last_tick = 0
  for _ in 0..3 {
    wait(600ms)
    tick = tab.value("Time").to_int() else panic("the slider holds a number")
    expect last_tick < tick < 60
    step = at(9300 - 100 * tick, 90)
    expect color_at(tab, "#above", step) == players_hat
    expect color_at(tab, "#riding", step, turn: -speed * tick) == players_hat
    last_tick = tick
  }
}

// Reads a short arc of the second picture, which is long enough to span a gap between two dashes.
fn arc_at(tab: BrowserTab, spot: Spot) -> List<Text> {
  step = 630_000 / spot.radius
  [-step, 0, step].map(turn => color_at(tab, "#riding", spot, turn: turn))
}

// This line ends at tick 42. A pole comes round at 135, and an animal at 162.
test "a ring's view shows a long wait running into a pole" {
  tab = open_fair(carousel: 32)
  tab.click("Middle")
  before_pole = at(5100, 90).turned(-124 * 126)
  blank = arc_at(tab, before_pole)
  draw(tab, [at(5050, 90)])
  expect text_of(tab, "#tally").ends_with("hit 1 pole.")
  expect arc_at(tab, before_pole) != blank
}

// A ring's things reach past its edge, so its view needs the line even where that's off its boards.
// These lines end on each lane and near two edges, and have bumps, a seat or no seat.
test "each ring's view shows the line for as long as the player is on foot" {
  set_time_limit(120s)
  tip = at(each(7250, 6250, 5050, 3850, 2850), 90)
  tab = open_fair(carousel: 32)
  round = Game(32).deal.round
  var route = Route(round.start)
  route.head_for(tip, round.music)
  ride = Ride(round, route)

  // These stop short of the start, which "You" is painted over.
  last = (ride.player_seat()?.since else round.music) - 2
  ticks = List.filled_by(last / 20, i => last - 20 * i)

  for ring in Ring.all {
    spots = ticks.map(tick => ride.trail(0)[tick].turned(-round.carousel.speed(ring) * tick))
    tab.click(ring.title)
    blank = spots.map(spot => arc_at(tab, spot))
    draw(tab, [tip])
    tab.click(ring.title)
    for i, spot in spots { expect arc_at(tab, spot) != blank[i] }
    tab.click("Clear")
  }
}

// Where the picture from above is light on a short arc, in millimeters clockwise from its middle.
fn light_along(tab: BrowserTab, middle: Spot) -> List<Int> {
  List.filled_by(41, i => 30 * (i - 20)).filter(along => {
    brightness(tab, "#above", middle.turned(along * 5730 / middle.radius)) > 85
  })
}

// Nothing covers the arrowheads at these angles.
test "the still picture's arrowheads say which way each ring turns, and which is faster" {
  tab = open_fair(carousel: 7)
  carousel = Game(7).deal.round.carousel
  expect carousel.inner > -carousel.middle > carousel.outer > 0
  for (ring, degrees, heads) in [(Ring.inner, 210, 3), (Ring.middle, 270, 2), (Ring.outer, 13, 1)] {
    tips = light_along(tab, at(ring.lane, degrees))
    barbs = light_along(tab, at(ring.lane + 250, degrees))
    expect tips.count(along => not tips.has(along - 30)) == heads
    expect (tips.sum() / tips.size > barbs.sum() / barbs.size) == (carousel.speed(ring) > 0)
  }
}
