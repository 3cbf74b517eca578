// A game of musical chairs, in which the player draws a dash across a turning carousel.
import browser
import widgets/toasts
import widgets/tooltips
import ./state/commands
import ./state/session
import ./views/above { AboveView }
import ./views/booth { Booth }
import ./views/fit
import ./views/help { Help }
import ./views/marquee { Marquee }
import ./views/riding { RidingView }
import ./views/scorecard { Scorecard }
import ./views/timeline { Timeline }

view Page() {
  <main class="fair dark" on.mount={fit.keep_fitted(element)} on.keydown={commands.press(event)}>
    <Marquee/>
    <AboveView/>
    <RidingView/>
    <Timeline/>
    <Booth/>
    if commands.shows_help { <Help on.close={commands.show_help(false)}/> }
    if session.shows_scorecard { <Scorecard on.close={session.close_scorecard()}/> }
    <toasts.ToastList/>
    <tooltips.Tooltips/>
  </main>
}
