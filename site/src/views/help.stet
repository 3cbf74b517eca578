// How to play.
import widgets/dialog
import widgets/shortcuts
import ../rules/commentary { in_seconds }
import ../rules/score
import ../rules/walker { daze_ticks }
import ../state/commands

// The help spells this number out.
expect score.most_bumps_charged == 3

pub view Help(on.close) {
  <dialog.Dialog class="help" aria-label="How to play" on.close={on.close()}>
    // A dialog scrolls to whatever gets the focus, so that has to be at its top.
    <h2 tabindex="-1" autofocus>"How to play"</h2>
    <div class="columns">
      <Steps/>
      <div>
        <h3>"Points"</h3>
        <ul class="receipt">
          <li>"A seat" <b>"{score.seat_points}"</b></li>
          <li>"Each brass ring" <b>"{score.brass_points}"</b></li>
          <li>
            "Winning by {in_seconds(score.photo_finish_ticks)} or less"
            <b>"{score.photo_finish_points}"</b>
          </li>
          <li>"Each pole, up to three" <b>"-{score.bump_cost}"</b></li>
        </ul>
        <h3>"Keys"</h3>
        <shortcuts.Sheet commands={commands.all}/>
        <p>
          "To draw by keyboard, Tab to the first picture. ↑ walks on, ← and → steer, and ↓ backs up."
        </p>
      </div>
    </div>
    <button class="primary" on.click={on.close()}>"Back to the fair"</button>
  </dialog.Dialog>
}

view Steps() {
  <ol>
    <li>
      <b>"Draw your dash. "</b>
      "You'll walk the line exactly as it looks from above, while the rings turn beneath you. "
      "Press on the line to draw again from there."
    </li>
    <li>
      <b>"End it at an empty animal. "</b>
      "Dashed circles show where things will be when you reach the end. You wait there, and climb "
      "onto the first empty animal in reach. The earliest arrival keeps it, and ties go to you."
    </li>
    <li>
      <b>"Mind the rings that grip. "</b>
      "The inner ring grips from round 2, the middle from round 3 and the outer from round 4. They "
      "have teeth. Stand on one, for a Wait or at the end of your line, and it carries you round "
      "along the dashes, so its animals get no nearer. It doesn't carry you while you walk, or "
      "while you're on the floor."
    </li>
    <li>
      <b>"Ride along to check. "</b>
      "In the second picture one ring stands still, and your line bends instead. Whatever it "
      "touches on that ring, you'll really meet. A pole floors you for {in_seconds(daze_ticks)}, "
      "which makes the rest of your dash late."
    </li>
    <li>
      <b>"Start the music. "</b>
      "A rival who's standing when it stops is out, and one seat goes too. If it's you, it costs a "
      "ticket. There's always a way to get a seat and all three brass rings."
    </li>
    <li>
      <b>"Try again. "</b>
      "On a second or third try at a round, you get a {commentary.head_start}: the rivals stand "
      "still while you set off. A rival's line may bend, so that they still get to their animal."
    </li>
  </ol>
}
