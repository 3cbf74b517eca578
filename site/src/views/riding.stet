// The view from one of the rings, in which that ring stands still and the lines bend.
import widgets/tabs
import ../rules/carousel { Ring }
import ../state/lookout
import ../state/shown
import ./easel { Easel }

pub view RidingView() {
  <section class="view riding">
    <header>
      <h2>"From a ring"</h2>
      <tabs.Tabs
        id="rings"
        aria-label="Ring to ride"
        items={Ring.all}
        selected={lookout.ring}
        on.select={lookout.choose(value)}
      >
        view label(ring) { <span class="swatch {ring.name}"></span> {ring.title} }
      </tabs.Tabs>
    </header>
    <tabs.Panel id="rings">
      <Easel
        id="riding"
        scene={shown.scene}
        viewpoint={:riding(lookout.ring)}
        aria-label="The carousel from the {lookout.ring.name} ring"
      />
    </tabs.Panel>
    <footer>
      <label>
        <input
          type="checkbox"
          role="switch"
          checked={lookout.follows_line}
          on.change={lookout.set_following(checked)}
        />
        "Change rings as I draw"
      </label>
    </footer>
  </section>
}
