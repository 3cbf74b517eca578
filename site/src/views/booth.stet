// The panel that says what to do next, and what came of it.
import icons { Icon }
import ../rules/commentary
import ../rules/score { Score }
import ../state/main_button
import ../state/playback
import ../state/progress
import ../state/replay
import ../state/shown
import ../state/sketch
import ./button { Button }
import ./seats { Seats }

live has_seat = shown.story.player.seat is not none

live headline = match playback.showing {
  :plan if sketch.is_blank => "Steal a seat"
  :plan if not shown.is_revealed => "Aim for where it will be"
  :plan => if @has_seat { "I foresee a seat" } else { "I foresee no seat" }
  :own_run(:playing) => "The music is playing…"
  :own_run(:stopped) => if @has_seat { "You have a seat!" } else { "Left standing" }
  :perfect_dash(_) => "A perfect dash"
}

fn go_back() {
  replay.go_back()
  Window.focus("watch")
}

pub view Booth() {
  <aside class="booth">
    <div class="dock">
      <p aria-hidden="true">{@headline}</p>
      <Button class="primary go" is_off={not main_button.can_press} on.press={main_button.press()}>
        <Icon name={icons.music}/>
        {main_button.label}
      </Button>
    </div>
    <div class="barker" role="status">
      <h2>{@headline}</h2>
      match playback.showing {
        :plan => <Advice/>
        :own_run(:playing) => <SoFar/>
        :own_run(:stopped) => <Verdict/>
        :perfect_dash(_) => <PerfectDash/>
      }
    </div>
    if replay.can_watch {
      <div class="replays">
        <Button id="watch" class="small" is_off={playback.is_playing} on.press={replay.watch()}>
          <Icon name={icons.eye}/>"Watch a perfect dash"
        </Button>
        if replay.can_go_back {
          <button class="small" on.click={go_back()}>
            <Icon name={icons.undo_2}/>"Back to your run"
          </button>
        }
      </div>
    } else {
      <Teller/>
    }
    <Seats/>
    if not progress.round.carousel.gripping.is_empty() {
      <p class="key">
        <b>"Teeth"</b>
        " mark a ring that grips. It carries you round whenever you stand on it."
      </p>
    }
    <p class="key">
      <b>"Arrowheads"</b>
      " show which way each ring turns. The more it has in a row, the faster it goes."
    </p>
    <p class="key">
      <b>"From a ring,"</b>
      " that ring stands still and every line bends. Move the time slider to see why."
    </p>
  </aside>
}

view Advice() {
  if progress.current.has_head_start { <p>"You have a {commentary.head_start}."</p> }
  if sketch.is_blank {
    <p>
      "Every empty animal has a rival running for it. Drag a line from "
      <b>"You"</b>
      " to meet one first."
    </p>
    <p>
      "Grab the "
      <b class="brass">"brass rings"</b>
      " and dodge the "
      <b class="pole">"striped poles"</b>
      " on the way."
    </p>
  } else if shown.is_revealed {
    <p id="ending">{commentary.ending(progress.round, shown.story)}</p>
    <p id="tally">{commentary.tally(shown.story, progress.round.music)}</p>
    if shown.story.player.seat is none {
      <p>"Try ending in an animal's dashed circle, which is where it will be by then."</p>
    }
  } else {
    <p>
      "End your line in an animal's dashed circle. Check each ring's view for poles in your way."
    </p>
  }
}

view Teller() {
  <div class="teller">
    if progress.current.has_paid_teller {
      <p>"The fortune teller takes half of this round's points."</p>
    } else if progress.current.is_foretold() {
      <p>"The fortune teller reads your line for free in the first round."</p>
    } else {
      <Button class="small" is_off={not sketch.can_draw} on.press={progress.ask_teller()}>
        <Icon name={icons.sparkles}/>"Ask the fortune teller"
      </Button>
      <p>"She takes half of this round's points."</p>
    }
  </div>
}

view SoFar() {
  <p id="tally">{commentary.tally(shown.story, playback.tick)}</p>
}

view PerfectDash() {
  <p>"Here's one way to get a seat and every brass ring, and miss every pole. It isn't scored."</p>
}

view Verdict() {
  ending = commentary.ending(progress.round, shown.story)

  if progress.current.stage == :won and progress.current.wins.last() is some(win) {
    <p id="ending">"{ending} {win.left_standing.title} is out."</p>
    <Receipt score={win.score}/>
  } else {
    <p id="ending">{ending}</p>
    <p id="tally">{commentary.tally(shown.story, progress.round.music)}</p>
    <p id="ticket">{commentary.lost_ticket(progress.current.tickets)}</p>
  }
}

view Receipt(score: Score) {
  <ul class="receipt">
    for item in score.items() key item.label {
      <li><span>{item.label}</span><b>"{item.points}"</b></li>
    }
    <li><b>"This round"</b><b>"{score.points()}"</b></li>
  </ul>
}
