// The page and its dialogs in windows of many sizes.
import random
import test_tabs { BrowserTab, css, wait }
import ./helpers {
  color_at, dash_through, draw, open_fair, open_round, pixel, play_music, players_hat, text_of,
}
import ./rules/game { Game }
import ./rules/samples { at }
import ./rules/spot { Spot }

with test_tabs

fn opacity(tab: BrowserTab, canvas: Str, spot: Spot) -> Int {
  (x, y) = pixel(tab, canvas, spot)
  tab.color_at(css(canvas), x, y).a
}

// Each picture is a disc that fills its square, with the organ in the middle and "You" at the foot.
fn expect_whole_carousels(tab: BrowserTab) {
  for (canvas, organs_cap) in [("#above", "#c9973f"), ("#riding", "#4a3526")] {
    frame = tab.bounding_box(css(canvas))
    expect frame.width.is_near(frame.height, 0.1)
    for degrees in 0..360 by 45 { expect opacity(tab, canvas, at(9700, degrees)) == 255 }
    for degrees in 45..360 by 90 { expect opacity(tab, canvas, at(10_600, degrees)) == 0 }
    expect color_at(tab, canvas, at(150, 45)) == organs_cap
    expect color_at(tab, canvas, at(9300, 90)) == players_hat
  }
}

fn expect_press_lands(tab: BrowserTab) {
  draw(tab, [at(5100, 70)])
  expect text_of(tab, "#line-time") == "1.60s"
  expect text_of(tab, "#ending") == "You reach the Zebra at 4.30s, 0.20s before Otto."
}

test "a picture that opens 300 pixels wide shows the whole carousel" {
  (width, height, zoom) = each((324, 700, 1.0), (500, 965, 1.0), (1280, 631, 0.8))
  tab = open_fair(carousel: 7, window: (width, height), zoom: zoom)
  expect_whole_carousels(tab)
  expect_press_lands(tab)
}

// The windows are those of a phone, a tablet, a laptop and a phone on its side. Each is opened at
// the zooms that give a picture these widths, of which 300 is the one that a canvas is born with.
test "however many of the screen's pixels a picture has, it's whole and takes a press" {
  set_time_limit(4m)
  (width, height) = each((390, 800), (800, 1000), (1366, 768), (844, 340))
  sample = open_fair(carousel: 7, window: (width, height))
  for canvas in ["#above", "#riding"] {
    across = sample.bounding_box(css(canvas)).width.round()
    for pixels in [300.0, 301.0] {
      tab = open_fair(carousel: 7, window: (width, height), zoom: pixels / across)
      expect_whole_carousels(tab)
      expect_press_lands(tab)
      tab.close()
    }
  }
}

test "the pictures stay whole as the window is resized and zoomed" {
  set_time_limit(4m)
  tab = open_fair(carousel: 7, window: (1280, 800))
  var rng = random.new(1)
  for _ in 0..12 {
    tab.resize(320 + rng.below(1600), 320 + rng.below(900), pixel_ratio: 1.0 + 2.0 * rng.float())
    wait(500ms)
    expect_whole_carousels(tab)
    expect_press_lands(tab)
    tab.click("Clear")
  }
}

// The phone's, the tablet's and the laptop's layouts are at their narrowest at 320, 704 and 992.
// The fourth layout is the low one, which no window of this height gets.
test "the page and its controls fit a phone, a tablet and a small laptop" {
  tab = open_fair()
  parts = ["html", "header", "header *", "footer", "footer *", ".timeline", ".booth", ".booth *"]
  for width in [320, 340, 390, 704, 720, 992, 1000] {
    tab.resize(width, 800)
    for part in parts { expect not tab.overflows_horizontally(css(part)) }
  }
}

test "the marquee fits when it names all three rings as gripping" {
  set_time_limit(4m)
  tab = open_round(5)
  expect text_of(tab, "#grip") == "The inner, middle and outer rings grip."
  for width in [320, 704, 992] {
    tab.resize(width, 800)
    for part in ["html", "header", "header *"] { expect not tab.overflows_horizontally(css(part)) }
  }
}

fn expect_all_in_sight(tab: BrowserTab, width: Int, height: Int) {
  parts = ["#above", "#riding", ".go"].map(part => tab.bounding_box(css(part)))
  for i, part in parts {
    expect 0.0 <= part.x and part.x + part.width <= F64(width)
    expect 0.0 <= part.y and part.y + part.height <= F64(height)
    expect not parts[..i].any(other => other.overlaps(part))
  }

  expect parts[0].width >= 200.0 and parts[1].width >= 200.0
  expect not tab.overflows_horizontally(css("html"))
}

test "a phone on its side opens with both pictures and the main button in sight, and can be played" {
  set_time_limit(2m)
  (width, height) = each((568, 320), (667, 331), (844, 340), (932, 430))
  tab = open_fair(carousel: 7, window: (width, height), has_touch: true)
  expect_all_in_sight(tab, width, height)

  (x, y) = pixel(tab, "#above", at(5100, 70))
  tab.finger_down(css("#above"), x, y)
  tab.finger_up()
  for control in ["Wait 0.2s", "Undo", "Clear", "Undo", "Inner", "Middle", "Outer"] {
    tab.tap(control)
  }

  play_music(tab)
  expect text_of(tab, "#ending").starts_with("You reach the Zebra at 4.30s")
  expect text_of(tab, "#score") == "150"

  // A tap fails if something else is in the way.
  for part in [css("#ending"), css(".receipt"), css(".seats li", showing: "Pony"), "Time"] {
    tab.tap(part)
  }

  for part in ["html", "header", "header *", "footer", ".timeline", ".booth *"] {
    expect not tab.overflows_horizontally(css(part))
  }
}

test "a swipe on the words or the controls scrolls, and doesn't draw" {
  set_time_limit(2m)
  tab = open_fair(carousel: 7, window: (667, 331), has_touch: true)
  for part in [".above header p", "[role=tablist]", ".above footer", ".barker h2", "#riding"] {
    top = tab.bounding_box(css("#above")).y
    frame = tab.bounding_box(css(part))

    // The edge that's nearest to a picture is the likeliest to be taken for it.
    y = if frame.y < top { frame.height - 2.0 } else { 2.0 }
    tab.finger_down(css(part), frame.width / 2.0, y)
    tab.finger_move(css(part), frame.width / 2.0, y - 60.0)
    tab.finger_up()
    expect tab.bounding_box(css("#above")).y < top and text_of(tab, "#line-time") == "0.00s"
    tab.scroll_by(css(".barker"), 0.0, -1000.0)
  }
}

// The widths lie on both sides of those at which the layout changes, and the heights run from the
// lowest to just short of square.
test "any wide window opens with both pictures and the main button in sight" {
  set_time_limit(4m)
  tab = open_fair(carousel: 7, window: (1280, 800), has_touch: each(false, true))
  for width in [568, 703, 704, 850, 991, 992, 1400] {
    for height in [320, 360, 430, 450, 470, 560, 640, 700, 760, 790, width - 1] {
      if height >= width { continue }
      tab.resize(width, height)
      tab.reload()
      expect_all_in_sight(tab, width, height)
    }
  }
}

test "turning a phone on its side brings both pictures and the main button into sight" {
  tab = open_fair(carousel: 7, window: (375, 667), has_touch: true)
  tab.resize(667, 331)
  expect_all_in_sight(tab, 667, 331)
}

test "upright windows, and wide ones that have room, keep their layouts" {
  tab = open_fair(carousel: 7, window: (667, 331))
  for (width, height, across) in [
    (1366, 768, 507.0),
    (1280, 480, 320.0),
    (900, 780, 420.0),
    (390, 800, 366.0),
    (600, 600, 576.0),
    (768, 1024, 354.0),
  ] {
    tab.resize(width, height)
    expect tab.bounding_box(css("#above")).width == across
  }
}

// Opens a dialog in windows of several shapes, and closes it again.
fn expect_dialog_opens_at_its_top(tab: BrowserTab, button: Str) {
  for (width, height) in [(320, 568), (390, 700), (740, 320), (1000, 480), (1280, 800)] {
    tab.resize(width, height)
    tab.click(button)
    wait(1s)
    frame = tab.bounding_box(css("dialog"))
    title = tab.bounding_box(css("dialog h2"))
    expect 0.0 <= frame.y <= title.y and title.y + title.height <= frame.y + frame.height
    tab.press("escape")
    wait(1s)
  }
}

test "the help opens at its top in any window" {
  expect_dialog_opens_at_its_top(open_fair(), "How to play")
}

test "on a phone, the help opens at its first step" {
  tab = open_fair()
  tab.resize(390, 700)
  tab.click("How to play")
  expect tab.bounding_box(css("b", text: "Draw your dash.")).y > 0.0
}

test "a full scorecard opens at its top in any window, and its points fit a phone" {
  set_time_limit(4m)
  tab = open_fair()
  var game = Game(helpers.seed)
  for _ in 1..=5 { dash_through(tab, edit game) }

  expect_dialog_opens_at_its_top(tab, "See your scorecard")
  tab.click("See your scorecard")
  tab.resize(390, 800)
  card = tab.bounding_box(css("dialog"))
  points = tab.bounding_box(css("th", text: "Points"))
  expect points.x + points.width < card.x + card.width
}
