// A game of musical chairs, in which the player draws a dash across a turning carousel.
import ./views/above { AboveView }
import ./views/booth { Booth }
import ./views/riding { RidingView }
import ./views/timeline { Timeline }

view Page() {
  <main class="fair dark">
    <header class="marquee"><h1>"Musical Chairs " <small>"on the Carousel"</small></h1></header>
    <AboveView/>
    <RidingView/>
    <Timeline/>
    <Booth/>
  </main>
}
