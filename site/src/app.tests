// The page as a whole. AGENTS.md says which file has each rule's tests.
import test_tabs
import ./helpers { draw, laptop, open_fair, play_music, text_of }
import ./rules/game { Game }
import ./rules/samples { at }

with test_tabs

test "the example in README.md goes as it says" {
  set_time_limit(2m)
  tab = open_fair(carousel: 7, window: laptop)
  otto = Game(7).deal.round.rivals[1]
  draw(tab, [otto.route.tip()])
  foretold = "You reach the Zebra at 4.17s, 0.33s before Otto."
  expect tab.is_visible("I foresee a seat") and text_of(tab, "#ending") == foretold
  play_music(tab)
  expect tab.is_visible("You have a seat!") and text_of(tab, "#clock") == "7.00s"
  expect text_of(tab, "#ending") == "{foretold} Otto is out." and text_of(tab, "#score") == "100"
  expect tab.is_enabled("Next round")
}

test "muting outlasts a reload" {
  tab = open_fair()
  tab.click("Turn the sound off")
  tab.reload()
  expect tab.is_visible("Turn the sound on")
}

test "nothing breaks under random presses" {
  set_time_limit(120s)
  tab = open_fair()
  draw(tab, [at(3250, 90)])
  tab.run_random_steps(40)
}
