// The panel that says what to do next, and what came of it.
import icons { Icon }
import ../rules/commentary
import ../state/playback
import ../state/progress
import ../state/session
import ../state/sketch

pub view Booth() {
  <aside class="booth">
    <div class="barker" role="status">
      match playback.phase {
        :planning => <Advice/>
        :running => <h2>"The music is playing…"</h2>
        :finished => <Verdict/>
      }
    </div>
    <button class="primary go" disabled={not session.can_go_on} on.click={session.go_on()}>
      <Icon name={icons.music}/>
      {session.next_step}
    </button>
  </aside>
}

view Advice() {
  if sketch.is_blank {
    <h2>"Steal a seat"</h2>
    <p>
      "Every empty animal has a rival running for it. Drag a line from "
      <b>"You"</b>
      " to meet one first."
    </p>
  } else {
    <h2>"Aim for where it will be"</h2>
    <p>
      "End your line in an animal's dashed circle. Check each ring's view for poles in your way."
    </p>
  }
}

view Verdict() {
  <h2>
    if session.story.player.seat is none { "Left standing" } else { "You have a seat!" }
  </h2>
  <p id="ending">{commentary.ending(progress.round, session.story)}</p>
  <p id="tally">{commentary.tally(session.story)}</p>
}
