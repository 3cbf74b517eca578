// Watching the perfect dash, and coming back from it.
import random
import test_tabs { BoundingBox, BrowserTab, css, wait }
import ./helpers {
  color_at, draw, first_deal, lose_game, open_fair, play_music, players_hat, text_of,
}
import ./rules/carousel { Ring }
import ./rules/samples { at }

with test_tabs

fn heading(tab: BrowserTab) -> Text { text_of(tab, ".above header p") }

// The times are those of carousel 7's first round.
fn watch(tab: BrowserTab) {
  tab.click("Watch a perfect dash")
  expect heading(tab) == "This dash takes 4.70s" and not tab.is_visible("Back to your run")
  wait(8s)
  expect heading(tab) == "This dash takes 4.70s"
  expect text_of(tab, ".seats li").contains("Pegasus You sat at 4.70s")
}

test "a perfect dash can be watched after a win, and isn't scored" {
  set_time_limit(120s)
  tab = open_fair()
  dash = first_deal().perfect_dash
  expect not tab.is_visible("Watch a perfect dash")
  draw(tab, [at(3250, 90)])
  play_music(tab)
  expect text_of(tab, "#score") == "100"

  tab.click("Watch a perfect dash")
  wait(8s)
  tab.type("Time", "110")
  expect color_at(tab, "#above", dash.after(110)) == players_hat
  expect text_of(tab, "#score") == "100" and text_of(tab, "#round") == "1 of 5"

  tab.click("Next round")
  expect tab.is_visible("Steal a seat") and not tab.is_visible("Watch a perfect dash")
}

test "a winner can go to and fro between the dash and their run, and on from either" {
  set_time_limit(4m)
  ends_on_dash = each(false, true)
  tab = open_fair(carousel: 7)
  draw(tab, [at(5100, 70)])
  play_music(tab)
  for _ in 0..2 {
    watch(tab)
    tab.click("Back to your run")
    expect heading(tab) == "Your line takes 1.60s" and tab.is_visible("You have a seat!")
    expect text_of(tab, "#ending")
      == "You reach the Zebra at 4.30s, 0.20s before Otto. Otto is out."
    expect text_of(tab, ".receipt li") == "A seat 100 | Photo finish 50 | This round 150"
    expect text_of(tab, "#clock") == "7.00s"
    expect text_of(tab, ".seats li").contains("Pegasus Mabel sat at 5.17s")
    expect not tab.is_visible("Back to your run")
  }

  if ends_on_dash { watch(tab) }
  expect text_of(tab, "#score") == "150" and text_of(tab, "#round") == "1 of 5"
  tab.click("Next round")
  expect heading(tab) == "Your line takes 0.00s" and tab.is_visible("Zita due at 4.10s")
  expect not tab.is_visible("Back to your run") and tab.name_of(css(".tickets")) == "3 left"
}

test "someone who's out of tickets gets their last run back" {
  set_time_limit(4m)
  tab = open_fair(carousel: 7)
  lose_game(tab)
  watch(tab)
  tab.click("Back to your run")
  expect tab.is_visible("Left standing") and heading(tab) == "Your line takes 0.53s"
  expect text_of(tab, "#ending")
    == "No empty animal comes by while you stand at the end of your line."
  expect tab.is_visible("Mabel sat at 5.37s")

  tab.click("See your scorecard")
  expect tab.is_visible("Out of tickets") and text_of(tab, "#total b") == "0 points"
}

// All that the page shows. The pictures are sampled along the lanes, and on the player's line.
fn showing(tab: BrowserTab) -> (Text, List<BoundingBox>, List<Text>) {
  spots = List.filled_by(18, i => at(Ring.all[i % 3].lane, 20 * i)) + [at(8000, 86)]
  colors = ["#above", "#riding"].flat_map(canvas => spots.map(spot => color_at(tab, canvas, spot)))
  (tab.screen(), tab.bounding_boxes(css(".pins span")), colors)
}

fn standing(tab: BrowserTab) -> (Text, Text, Text?) {
  (text_of(tab, ".marquee dl"), tab.name_of(css(".tickets")), tab.stored(:local, "best"))
}

fn look_around(tab: BrowserTab, edit rng: random.Rng) {
  tab.click(Ring.all[rng.below(3)].title)
  tab.type("Time", "{rng.below(150)}")
  tab.press(["w", "c", "ctrl+z"][rng.below(3)])
}

test "whatever is looked at meanwhile, coming back shows just what the music's end did" {
  set_time_limit(4m)
  tab = open_fair(carousel: 7)
  match each("won", "won on a retry", "lost") {
    "lost" => lose_game(tab)
    ending => {
      draw(tab, [if ending == "won" { at(5100, 70) } else { at(2900, 40) }])
      play_music(tab)
      if ending != "won" {
        tab.click("Try again")
        play_music(tab)
      }
    }
  }

  (at_the_end, score) = (showing(tab), standing(tab))
  tab.type("Time", "40")
  midway = showing(tab)

  var rng = random.new(1)
  for viewings in [1, 2] {
    for _ in 0..viewings {
      look_around(tab, edit rng)
      watch(tab)
      expect showing(tab).2 != at_the_end.2 and standing(tab) == score
    }

    look_around(tab, edit rng)
    tab.click("Back to your run")
    expect showing(tab) == at_the_end and standing(tab) == score
    tab.type("Time", "40")
    expect showing(tab) == midway
  }
}
