// Where the keyboard's focus is as the music starts and stops. These all play carousel 7.
import test_tabs { BrowserTab, css, wait }
import ./helpers { draw, lose_game, open_fair, text_of }
import ./rules/samples { at }

with test_tabs

// This line loses a first try, and wins a second.
fn open_with_line() -> BrowserTab {
  tab = open_fair(carousel: 7)
  draw(tab, [at(2900, 40)])
  tab
}

test "Enter alone starts the music, tries again and goes on to the next round" {
  set_time_limit(2m)
  tab = open_with_line()
  tab.press_in("Start the music", "enter")
  wait(2s)
  clock = text_of(tab, "#clock")
  tab.press("enter")
  expect tab.is_visible("The music is playing…") and text_of(tab, "#clock") >= clock
  wait(6s)
  expect text_of(tab, "#ending") == "You reach the Unicorn at 4.30s, 0.13s after Zita."
  expect tab.is_focused("Try again")

  tab.press("enter")
  wait(1s)
  tab.press("enter")
  wait(8s)
  expect text_of(tab, "#ending").starts_with("You reach the Unicorn at 4.30s, 0.07s before Zita.")
  expect text_of(tab, "#score") == "150"
  tab.press("enter")
  expect text_of(tab, "#round") == "2 of 5"
}

test "the perfect dash keeps the focus on its button, and gets it again after Back to your run" {
  set_time_limit(2m)
  tab = open_fair(carousel: 7)
  lose_game(tab)
  tab.press_in("Watch a perfect dash", "enter")
  wait(8s)
  expect tab.is_focused("Watch a perfect dash")

  // Enter is still down when the focus comes back, and mustn't start the dash again.
  tab.focus("Back to your run")
  tab.key_down("enter")
  tab.key_repeat("enter")
  tab.key_up("enter")
  expect tab.is_focused("Watch a perfect dash") and tab.is_visible("Left standing")
}

test "holding Enter down spends only one ticket" {
  set_time_limit(2m)
  tab = open_with_line()
  tab.focus("Start the music")
  if each(false, true) { tab.key_down("shift") }
  tab.key_down("enter")
  for _ in 0..30 {
    wait(1s)
    tab.key_repeat("enter")
  }

  expect tab.name_of(css(".tickets")) == "2 left" and tab.is_visible("Try again")
}

test "a focus that's moved while the music plays stays where it was put" {
  set_time_limit(2m)
  tab = open_with_line()
  tab.press_in("Start the music", "enter")
  wait(1s)
  tab.focus("How to play")
  wait(7s)
  expect tab.is_visible("Try again") and tab.is_focused("How to play")
}
