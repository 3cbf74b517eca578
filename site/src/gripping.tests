// The rings that grip, as the page shows them. These all play carousel 7.
import test_tabs { BrowserTab, css }
import ./helpers {
  brightness, color_at, dash_through, draw, line_cream, open_fair, open_round, players_hat, text_of,
}
import ./rules/carousel { Ring }
import ./rules/game { Game }
import ./rules/samples { at }
import ./rules/spot { Spot }

with test_tabs

// Near a ring's outer edge, a tooth is lighter than the gap beside it. Some may be covered.
fn has_teeth(tab: BrowserTab, canvas: Str, ring: Ring) -> Bool {
  pitch = 36_000.0 / [24.0, 40.0, 56.0][Int(ring)]
  lighter = [1.0, 6.0, 11.0, 16.0, 21.0].count(i => {
    [gap, tooth] = [i, i + 0.5].map(along => {
      angle = (along * pitch).to_int_clamped(0, 35_999)
      brightness(tab, canvas, Spot { radius: ring.lane + 900, angle })
    }) else panic("there are two")

    tooth > gap + 30
  })

  lighter >= 3
}

test "each round names the rings that grip, and both pictures give just those teeth" {
  set_time_limit(4m)
  tab = open_fair(carousel: 7)
  var game = Game(7)
  for i, words in [
    "No ring grips yet.",
    "The inner ring grips.",
    "The inner and middle rings grip.",
    "The inner, middle and outer rings grip.",
    "The inner, middle and outer rings grip.",
  ] {
    if i > 0 { dash_through(tab, edit game) }
    expect text_of(tab, "#grip") == words and tab.is_visible("Teeth") == (i > 0)

    // The second picture dims two of the rings, and has to mark those too.
    tab.click("Middle")
    for canvas in ["#above", "#riding"] {
      expect Ring.all.map(ring => has_teeth(tab, canvas, ring)) == [i >= 1, i >= 2, i >= 3]
    }
  }
}

// How many of 12 places along 1.3 m of the picture from above are as light as a dash.
fn dash_count(tab: BrowserTab, spot: Spot) -> Int {
  List
    .filled_by(12, i => spot.turned(i * 620_000 / spot.radius))
    .count(place => brightness(tab, "#above", place) > 190)
}

// In round 3 the inner ring turns 2.44° a tick counterclockwise, and the middle 1.43° clockwise.
test "someone who stops on a gripping ring is carried along the dashes, and is still in its view" {
  set_time_limit(2m)
  tab = open_round(3)

  // This line ends at tick 42, and the music at 210, by when the ring has taken it to 330°.
  expect dash_count(tab, at(5100, 250)) == 0
  draw(tab, [at(5050, 90)])
  expect 3 <= dash_count(tab, at(5100, 250)) <= 9 and dash_count(tab, at(5100, 15)) == 0

  // This one is carried nearly all the way round.
  draw(tab, [at(2850, 90)])
  expect 3 <= dash_count(tab, at(2900, 190)) <= 9
  for (tick, angle) in [(64, 9000), (94, 1680)] {
    tab.type("Time", "{tick}")
    expect color_at(tab, "#above", Spot { radius: 2900, angle }) == players_hat
    expect color_at(tab, "#riding", at(2900, 90), turn: 244 * 64) == players_hat
  }

  // The outer ring doesn't grip yet.
  draw(tab, [at(7300, 90)])
  expect dash_count(tab, at(7300, 65)) == 0 and dash_count(tab, at(7300, 105)) == 0
}

test "a Wait on a gripping ring draws an arc, which is edited like the rest of the line" {
  set_time_limit(2m)
  tab = open_round(3)
  tab.click("Ask the fortune teller")
  draw(tab, [at(5050, 90)])
  expect text_of(tab, "#ending") == "You miss the Unicorn by 1.89 m."
  for _ in 0..5 { tab.click("Wait 0.2s") }
  expect text_of(tab, "#line-time") == "2.40s"
  expect text_of(tab, "#ending") == "You miss the Unicorn by 1.89 m."
  arc_end = Spot { radius: 5100, angle: 13_290 }
  expect color_at(tab, "#above", arc_end) == line_cream

  draw(tab, [arc_end, at(5100, 120)])
  expect text_of(tab, "#ending") == "You reach the Unicorn at 2.77s, 1.10s before Zita."
  for time in ["2.40s", "2.20s"] {
    tab.click("Undo")
    expect text_of(tab, "#line-time") == time
  }

  // A press on the arc's twelfth step cuts it there.
  draw(tab, [at(5100, 107)])
  expect text_of(tab, "#line-time") == "1.80s"
  tab.focus(css("#above"))
  for (key, time) in [("down", "1.70s"), ("w", "1.90s"), ("up", "2.00s")] {
    tab.press(key)
    expect text_of(tab, "#line-time") == time
  }
}
