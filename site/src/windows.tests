// The page in windows of many sizes. These all open carousel 7.
import test_tabs { BrowserTab, css }
import ./helpers { color_at, draw, open_window, pixel, players_hat, text_of }
import ./rules/samples { at }
import ./rules/spot { Spot }

with test_tabs

fn opacity(tab: BrowserTab, canvas: Str, spot: Spot) -> Int {
  (x, y) = pixel(tab, canvas, spot)
  tab.color_at(css(canvas), x, y).a
}

// Each picture is a disc that fills its square, with the organ in the middle and "You" at the foot.
fn expect_whole_carousels(tab: BrowserTab) {
  for (canvas, organs_cap) in [("#above", "#c9973f"), ("#riding", "#4a3526")] {
    frame = tab.bounding_box(css(canvas))
    expect frame.width.is_near(frame.height, 0.1)
    for degrees in 0..360 by 45 { expect opacity(tab, canvas, at(9700, degrees)) == 255 }
    for degrees in 45..360 by 90 { expect opacity(tab, canvas, at(10_600, degrees)) == 0 }
    expect color_at(tab, canvas, at(150, 45)) == organs_cap
    expect color_at(tab, canvas, at(9300, 90)) == players_hat
  }
}

fn expect_press_lands(tab: BrowserTab) {
  draw(tab, [at(5100, 70)])
  expect text_of(tab, "#line-time") == "1.60s"
  expect text_of(tab, "#ending") == "You reach the Zebra at 4.30s, 0.20s before Otto."
}

test "a picture that opens 300 pixels wide shows the whole carousel" {
  (width, height, zoom) = each((324, 700, 1.0), (500, 965, 1.0), (1280, 631, 0.8))
  tab = open_window(width, height, zoom: zoom)
  expect_whole_carousels(tab)
  expect_press_lands(tab)
}
