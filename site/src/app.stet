// A game of musical chairs, in which the player draws a dash across a turning carousel.
import browser
import widgets/toasts
import widgets/tooltips
import ./state/commands
import ./state/dialogs
import ./state/music  // Nothing calls this, but its task has to be in the page.
import ./views/above { AboveView }
import ./views/booth { Booth }
import ./views/fit
import ./views/help { Help }
import ./views/marquee { Marquee }
import ./views/riding { RidingView }
import ./views/scorecard { Scorecard }
import ./views/timeline { Timeline }

view Page() {
  <main class="fair dark" on.mount={fit.keep_fitted(element)} on.keydown={commands.press(event)}>
    <Marquee/>
    <AboveView/>
    <RidingView/>
    <Timeline/>
    <Booth/>
    if dialogs.shows_help { <Help on.close={dialogs.show_help(false)}/> }
    if dialogs.shows_scorecard { <Scorecard on.close={dialogs.show_scorecard(false)}/> }
    <toasts.ToastList/>
    <tooltips.Tooltips/>
  </main>
}
