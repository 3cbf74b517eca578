// A game of musical chairs, in which the player draws a dash across a turning carousel.
import ./paint/picture { Scene }
import ./rules/cast { Character }
import ./rules/deal { deal }
import ./views/easel { Easel }

live scene = Scene { round: deal(7, 0, Character.all).round, time: 0.0 }

view Page() {
  <main class="fair dark">
    <h1>"Musical Chairs " <small>"on the Carousel"</small></h1>
    <Easel id="above" scene={@scene} viewpoint={:above} aria-label="The carousel from above"/>
  </main>
}
