// Where the keyboard's focus is as the music starts and stops. These all play carousel 7.
import test_tabs { BrowserTab, css, wait }
import ./helpers { draw, lose_game, losing_tip, open_fair, open_round, text_of }
import ./rules/samples { at }

with test_tabs

// This line loses a first try, and wins a second.
fn open_with_line() -> BrowserTab {
  tab = open_fair(carousel: 7)
  draw(tab, [at(2900, 40)])
  tab
}

test "Enter alone starts the music, tries again and goes on to the next round" {
  set_time_limit(2m)
  tab = open_with_line()
  tab.press_in("Start the music", "enter")
  wait(2s)
  clock = text_of(tab, "#clock")
  tab.press("enter")
  expect tab.is_visible("The music is playing…") and text_of(tab, "#clock") >= clock
  wait(6s)
  expect text_of(tab, "#ending") == "You reach the Unicorn at 4.30s, 0.13s after Zita."
  expect tab.is_focused("Try again")

  tab.press("enter")
  wait(1s)
  tab.press("enter")
  wait(8s)
  expect text_of(tab, "#ending").starts_with("You reach the Unicorn at 4.30s, 0.07s before Zita.")
  expect text_of(tab, "#score") == "150"
  tab.press("enter")
  expect text_of(tab, "#round") == "2 of 5"
}

test "the perfect dash keeps the focus on its button, and gets it again after Back to your run" {
  set_time_limit(2m)
  tab = open_fair(carousel: 7)
  lose_game(tab)
  tab.press_in("Watch a perfect dash", "enter")
  wait(8s)
  expect tab.is_focused("Watch a perfect dash")

  // Enter is still down when the focus comes back, and mustn't start the dash again.
  tab.focus("Back to your run")
  tab.key_down("enter")
  tab.key_repeat("enter")
  tab.key_up("enter")
  expect tab.is_focused("Watch a perfect dash") and tab.is_visible("Left standing")
}

test "a focus that's moved while the music plays stays where it was put" {
  set_time_limit(2m)
  tab = open_with_line()
  tab.press_in("Start the music", "enter")
  wait(1s)
  tab.focus("How to play")
  wait(7s)
  expect tab.is_visible("Try again") and tab.is_focused("How to play")
}

fn focused(tab: BrowserTab) -> Text? {
  if tab.count(css(":focus")) == 1 { tab.name_of(css(":focus")) } else { none }
}

// Tab finds the controls, so one that's added later is tried too.
test "whichever control has the focus keeps it through music that G starts" {
  set_time_limit(4m)
  for stop in 0..20 {
    tab = open_with_line()
    tab.focus("How to play")
    for _ in 0..stop { tab.press("tab") }
    name = focused(tab)
    tab.press("g")
    wait(8s)
    expect tab.is_visible("Left standing")
    if name == "Start the music" {
      expect focused(tab) == "Try again"
      return
    }

    expect name is not none and focused(tab) == name
    tab.close()
  }

  panic("Tab never reached the main button")
}

test "a control that's switched off keeps the focus, and does nothing" {
  set_time_limit(4m)
  tab = open_round(2)
  draw(tab, [losing_tip])
  wait(1s)
  tab.press_in("Ask the fortune teller", "g")
  for control in ["Ask the fortune teller", "Wait 0.2s", "Undo", "Clear", "Time"] {
    if control != "Ask the fortune teller" { tab.focus(control) }
    wait(500ms)
    clock = text_of(tab, "#clock")
    for key in ["enter", "space", "home"] { tab.press(key) }
    expect tab.is_disabled(control) and tab.is_focused(control)
    expect text_of(tab, "#line-time") == "0.53s" and text_of(tab, "#clock") >= clock
    expect tab.is_visible("Ask the fortune teller") and tab.value("Time") != "0"
  }

  // Clear switches itself off.
  wait(8s)
  tab.click("Try again")
  tab.press_in("Clear", "enter")
  wait(1s)
  expect tab.is_disabled("Clear") and tab.is_focused("Clear")
}
