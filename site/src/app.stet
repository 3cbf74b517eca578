// A game of musical chairs, in which the player draws a dash across a turning carousel.
import ./views/above { AboveView }

view Page() {
  <main class="fair dark">
    <h1>"Musical Chairs " <small>"on the Carousel"</small></h1>
    <AboveView/>
  </main>
}
