// Drawing and changing a line, by mouse, finger and keyboard.
import test_tabs { css }
import ./helpers {
  color_at, draw, first_deal, laptop, line_cream, open_fair, pixel, play_music, point_at, text_of,
  trace,
}
import ./rules/samples { at }

with test_tabs

// The player starts 9.3 m below the axle, and walks 3 m a second. Each target here is half a stride
// past a whole number of them, so that a pixel either way makes no difference.

test "a drag draws a line from the player, and says how long it takes" {
  tab = open_fair()
  expect color_at(tab, "#above", at(7500, 90)) != line_cream
  draw(tab, [at(9300, 90), at(4750, 90)])
  expect text_of(tab, "#line-time") == "1.50s"
  expect color_at(tab, "#above", at(7500, 90)) == line_cream

  point_at(tab, at(3000, 20))
  expect text_of(tab, "#line-time") == "1.50s"
}

test "a click extends the line, and a press on it cuts it there" {
  tab = open_fair()
  draw(tab, [at(3250, 90)])
  expect text_of(tab, "#line-time") == "2.00s"
  draw(tab, [at(6300, 90)])
  expect text_of(tab, "#line-time") == "1.00s"
}

test "dragging back along the line rubs it out" {
  tab = open_fair()
  draw(tab, [at(9300, 90), at(4750, 90), at(5700, 90)])
  expect text_of(tab, "#line-time") == "1.20s"
}

test "Undo takes back a stroke, or a Clear" {
  tab = open_fair()
  expect tab.is_disabled("Undo") and tab.is_disabled("Clear")
  draw(tab, [at(6250, 90)])
  draw(tab, [at(6300, 90), at(5000, 90), at(3250, 90)])
  tab.click("Clear")
  for time in ["0.00s", "2.00s", "1.00s"] {
    expect text_of(tab, "#line-time") == time
    tab.click("Undo")
  }

  expect text_of(tab, "#line-time") == "0.00s" and tab.is_disabled("Undo")
}

test "a second finger is ignored, and an interrupted touch leaves no mark" {
  tab = open_fair()
  (x, y) = pixel(tab, "#above", at(6250, 90))
  tab.finger_down(css("#above"), x, y)
  tab.finger_down(css("#above"), x + 90.0, y, finger: 2)
  tab.finger_move(css("#above"), x + 120.0, y, finger: 2)
  tab.finger_up(finger: 2)
  expect text_of(tab, "#line-time") == "1.00s"
  tab.cancel_touch()
  expect text_of(tab, "#line-time") == "0.00s" and tab.is_disabled("Undo")
}

test "Wait adds time but no distance, and taking hold of the tip again keeps it" {
  tab = open_fair()
  draw(tab, [at(6250, 90)])
  tab.click("Wait 0.2s")
  tab.press("w")
  expect text_of(tab, "#line-time") == "1.40s"
  draw(tab, [at(6500, 90), at(6450, 90), at(3250, 90)])
  expect text_of(tab, "#line-time") == "2.40s"
}

test "pressing Wait at the end of a winning line doesn't lose the seat" {
  tab = open_fair()
  draw(tab, [at(3250, 90)])
  for _ in 0..10 { tab.press("w") }
  expect text_of(tab, "#line-time") == "4.00s"
  expect text_of(tab, "#ending") == "You reach the Pony at 2.00s, 4.20s before Bruno."
}

test "a line can't outlast the music" {
  tab = open_fair()
  draw(tab, [at(9000, 0), at(9000, 270), at(9000, 180)])
  expect text_of(tab, "#line-time") == text_of(tab, "#music")
  expect tab.is_disabled("Wait 0.2s")

  tab.focus(css("#above"))
  for key in ["w", "left"] {
    tab.press(key)
    expect text_of(tab, "#line-time") == text_of(tab, "#music")
  }
}

test "drawing goes back to the still picture" {
  tab = open_fair()
  tab.type("Time", "42")
  draw(tab, [at(3250, 90)])
  expect text_of(tab, "#clock") == "0.00s"
}

test "the perfect dash can be drawn by hand" {
  set_time_limit(120s)
  tab = open_fair()
  expect tab.is_disabled("Start the music")
  trace(tab, first_deal().perfect_dash)
  play_music(tab)
  expect tab.is_visible("You have a seat!")
  expect text_of(tab, ".receipt span") == "A seat | 3 brass rings"
  expect text_of(tab, "#clock") == text_of(tab, "#music")
}

test "a round can be played by keyboard" {
  tab = open_fair()
  tab.focus(css("#above"))
  for key in ["up", "up", "up", "down", "right", "right", "right", "right", "right", "right"] {
    tab.press(key)
  }

  // Six turns of 15° to the right leave the line heading east, 7.7 m below the axle.
  for _ in 0..5 { tab.press("up") }
  expect text_of(tab, "#line-time") == "1.30s"
  expect color_at(tab, "#above", at(8200, 70)) == line_cream

  tab.press("1")
  expect text_of(tab, "[aria-selected=true]") == "Inner"
  tab.press("g")
  tab.press("c")
  expect tab.is_visible("The music is playing…") and text_of(tab, "#line-time") == "1.30s"
}

test "the arrow keys do nothing while a line heads straight into the fence, until it's backed up" {
  tab = open_fair(carousel: 7, window: laptop)
  draw(tab, [at(7300, 40)])
  draw(tab, [at(10_100, 40)])
  expect text_of(tab, "#line-time") == "3.17s"
  tab.focus(css("#above"))
  for key in ["left", "right", "up"] {
    tab.press(key)
    expect text_of(tab, "#line-time") == "3.17s"
  }

  for (key, time) in [("down", "3.07s"), ("left", "3.17s")] {
    tab.press(key)
    expect text_of(tab, "#line-time") == time
  }
}
