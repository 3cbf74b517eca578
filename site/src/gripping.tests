// The rings that grip, as the page shows them. These all play carousel 7.
import test_tabs { BrowserTab, css }
import ./helpers { brightness, dash_through, open_fair, text_of }
import ./rules/carousel { Ring }
import ./rules/game { Game }
import ./rules/spot { Spot }

with test_tabs

// Near a ring's outer edge, a tooth is lighter than the gap beside it. Some may be covered.
fn has_teeth(tab: BrowserTab, canvas: Str, ring: Ring) -> Bool {
  pitch = 36_000.0 / [24.0, 40.0, 56.0][Int(ring)]
  lighter = [1.0, 6.0, 11.0, 16.0, 21.0].count(i => {
    [gap, tooth] = [i, i + 0.5].map(along => {
      angle = (along * pitch).to_int_clamped(0, 35_999)
      brightness(tab, canvas, Spot { radius: ring.lane + 900, angle })
    }) else panic("there are two")

    tooth > gap + 30
  })

  lighter >= 3
}

test "each round names the rings that grip, and both pictures give just those teeth" {
  set_time_limit(4m)
  tab = open_fair(carousel: 7)
  var game = Game(7)
  for i, words in [
    "No ring grips yet.",
    "The inner ring grips.",
    "The inner and middle rings grip.",
    "The inner, middle and outer rings grip.",
    "The inner, middle and outer rings grip.",
  ] {
    if i > 0 { dash_through(tab, edit game) }
    expect text_of(tab, "#grip") == words and tab.is_visible("Teeth") == (i > 0)

    // The second picture dims two of the rings, and has to mark those too.
    tab.click("Middle")
    for canvas in ["#above", "#riding"] {
      expect Ring.all.map(ring => has_teeth(tab, canvas, ring)) == [i >= 1, i >= 2, i >= 3]
    }
  }

  for width in [320, 704, 992] {
    tab.resize(width, 800)
    for part in ["html", "header", "header *"] { expect not tab.overflows_horizontally(css(part)) }
  }
}
