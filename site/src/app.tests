// The page as a whole. AGENTS.md says which file has each rule's tests.
import test_tabs
import ./helpers { draw, open_fair }
import ./rules/samples { at }

with test_tabs

test "muting outlasts a reload" {
  tab = open_fair()
  tab.click("Turn the sound off")
  tab.reload()
  expect tab.is_visible("Turn the sound on")
}

test "nothing breaks under random presses" {
  set_time_limit(120s)
  tab = open_fair()
  draw(tab, [at(3250, 90)])
  tab.run_random_steps(40)
}
