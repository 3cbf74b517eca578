// A game of musical chairs, in which the player draws a dash across a turning carousel.
import widgets/tooltips
import ./state/commands
import ./views/above { AboveView }
import ./views/booth { Booth }
import ./views/help { Help }
import ./views/marquee { Marquee }
import ./views/riding { RidingView }
import ./views/timeline { Timeline }

view Page() {
  <main class="fair dark" on.keydown={commands.press(event)}>
    <Marquee/>
    <AboveView/>
    <RidingView/>
    <Timeline/>
    <Booth/>
    if commands.shows_help { <Help on.close={commands.show_help(false)}/> }
    <tooltips.Tooltips/>
  </main>
}
