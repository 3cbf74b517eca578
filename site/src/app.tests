import test_tabs
import ./helpers { color_at, first_deal, open_fair, pole_red }

with test_tabs

test "the still picture shows each pole where it starts" {
  tab = open_fair()
  for pole in first_deal().round.poles { expect color_at(tab, "#above", pole.home) == pole_red }
}
