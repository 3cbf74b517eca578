// What "How to play" says, and how it opens and closes. windows.tests checks how it fits a window.
import test_tabs { css }
import ./helpers { open_fair, text_of }

with test_tabs

test "the help opens and closes, and keeps the keys from the game" {
  tab = open_fair()
  tab.click("How to play")
  tab.press("w")
  tab.click("Back to the fair")
  expect not tab.is_visible("Back to the fair") and text_of(tab, "#line-time") == "0.00s"
}

test "the help explains gripping" {
  tab = open_fair()
  tab.click("How to play")
  expect tab.has_text(css("dialog"), "The inner ring grips from round 2")
}

test "the help mentions the head start" {
  tab = open_fair()
  tab.click("How to play")
  expect tab.has_text(css("dialog"), "you get a 0.2s head start")
}
