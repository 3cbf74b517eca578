// A game of musical chairs, in which the player draws a dash across a turning carousel.
import ./views/above { AboveView }
import ./views/booth { Booth }
import ./views/marquee { Marquee }
import ./views/riding { RidingView }
import ./views/timeline { Timeline }

view Page() {
  <main class="fair dark">
    <Marquee/>
    <AboveView/>
    <RidingView/>
    <Timeline/>
    <Booth/>
  </main>
}
