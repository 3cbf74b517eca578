// Steps that the page tests share. The geometry is worked out afresh here, so that it checks the
// page's own.
import test_tabs { BrowserTab, css, open_blank_tab, wait }
import ./rules/cast { Character }
import ./rules/deal { Deal, deal }
import ./rules/game { Game }
import ./rules/route { Route }
import ./rules/samples { win_round }
import ./rules/spot { Spot }

// On this carousel, a line that goes straight in meets no pole, which would delay it.
pub const seed = 12

pub const laptop = (1366, 768)

// A line to this spot stays on the boardwalk, out of any animal's reach.
pub const losing_tip = Spot { radius: 9300, angle: 8000 }

// The window has its size before the page loads.
pub fn open_fair(
  carousel: Int = seed,
  window: (Int, Int) = (1280, 800),
  zoom: F64 = 1.0,
  has_touch: Bool = false,
) -> BrowserTab {
  tab = open_blank_tab(browser: if has_touch { "phone" } else { "tab" })
  if has_touch { tab.add_touch_screen() }
  tab.resize(window.0, window.1, pixel_ratio: zoom)
  tab.set_frame_rate(4)
  tab.visit("/?carousel={carousel}")
  wait(500ms)
  tab
}

// The round that `open_fair` begins with.
pub fn first_deal() -> Deal { deal(seed, 0, Character.all) }

// Where a canvas shows a spot, once that's been turned by `turn` hundredths of a degree.
pub fn pixel(tab: BrowserTab, canvas: Str, spot: Spot, turn: Int = 0) -> (F64, F64) {
  half = tab.bounding_box(css(canvas)).width / 2.0
  angle = (F64(spot.angle + turn) / 100.0).to_radians()
  radius = F64(spot.radius) / 10_200.0 * half
  (half + radius * angle.cos(), half + radius * angle.sin())
}

pub fn color_at(tab: BrowserTab, canvas: Str, spot: Spot, turn: Int = 0) -> Text {
  (x, y) = pixel(tab, canvas, spot, turn: turn)
  color = tab.color_at(css(canvas), x, y)
  "#{color.r.hex(2)}{color.g.hex(2)}{color.b.hex(2)}"
}

pub fn brightness(tab: BrowserTab, canvas: Str, spot: Spot) -> Int {
  (x, y) = pixel(tab, canvas, spot)
  Int(tab.color_at(css(canvas), x, y).g)
}

pub const pole_red = "#ff3b4e"
pub const line_cream = "#fff6e0"
pub const players_hat = "#ffffff"

pub fn point_at(tab: BrowserTab, spot: Spot) {
  (x, y) = pixel(tab, "#above", spot)
  tab.point_at(css("#above"), x, y)
}

// Drags the mouse through these spots.
pub fn draw(tab: BrowserTab, spots: [Spot]) {
  point_at(tab, spots[0])
  tab.pointer_down()
  for spot in spots[1..] { point_at(tab, spot) }
  tab.pointer_up()
}

pub fn text_of(tab: BrowserTab, selector: Str) -> Text { tab.texts(css(selector)).join(" | ") }

// What the list of seats says beside each animal, as in "Zita due at 4.17s | Otto due at 4.50s".
pub fn seat_times(tab: BrowserTab) -> Text { text_of(tab, ".seats span") }

// The timeline has a pin at each of these ticks: the rivals' in their order, and then the player's.
pub fn expect_pins_at(tab: BrowserTab, ticks: [Int], music: Int) {
  track = tab.bounding_box(css(".pins.below"))
  pins = tab.bounding_boxes(css(".pins span"))
  expect pins.size == ticks.size
  for i, pin in pins {
    along = (pin.x + pin.width / 2.0 - track.x) / track.width
    expect (along * F64(music)).is_near(F64(ticks[i]), 0.4)
  }
}

// Follows a route closely enough to get the same result.
pub fn trace(tab: BrowserTab, route: Route) {
  var spots = List<Spot>()
  for step in 0..route.ticks() by 6 { spots.push(route.after(step)) }
  draw(tab, spots + [route.tip()])
}

pub fn play_music(tab: BrowserTab) {
  wait(500ms)
  tab.click("Start the music")
  wait(8s)
}

// Draws a line by one click, and runs it.
pub fn play_to(tab: BrowserTab, tip: Spot) {
  draw(tab, [tip])
  play_music(tab)
}

// Spends all three tickets on a line along the boardwalk.
pub fn lose_game(tab: BrowserTab) {
  draw(tab, [losing_tip])
  for attempt in 0..3 {
    if attempt > 0 { tab.click("Try again") }
    play_music(tab)
  }
}

// Wins the page's round by its perfect dash, and goes on to any next one. `game` is the test's own
// copy, which is kept in step so that it knows the next deal.
pub fn dash_through(tab: BrowserTab, edit game: Game) {
  trace(tab, game.deal.perfect_dash)
  play_music(tab)
  win_round(edit game)
  if not game.is_over() { tab.click("Next round") }
}

// Opens carousel 7 at a later round.
pub fn open_round(number: Int) -> BrowserTab {
  tab = open_fair(carousel: 7)
  var game = Game(7)
  for _ in 1..number { dash_through(tab, edit game) }

  tab
}
