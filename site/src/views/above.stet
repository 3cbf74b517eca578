// The view from above, on which the player draws.
import icons { Icon }
import ../paint/camera { horizon }
import ../rules/commentary { in_seconds }
import ../rules/spot { Point, Spot }
import ../state/playback
import ../state/shown
import ../state/sketch
import ./button { Button }
import ./easel { Easel }

fn spot_under(event: PointerEvent) -> Spot {
  from_middle = Point { x: event.x / event.width - 0.5, y: event.y / event.height - 0.5 }
  (from_middle * (2.0 * horizon)).spot()
}

fn draw_by_key(event: KeyEvent) {
  if event.alt or event.ctrl or event.meta { return }
  match event.key {
    "ArrowUp" => sketch.steer(0.0)
    "ArrowLeft" => sketch.steer(-15.0)
    "ArrowRight" => sketch.steer(15.0)
    "ArrowDown" => sketch.back_up()
    else => return
  }

  event.prevent_default()
}

pub view AboveView() {
  <section class="view above">
    <header>
      <h2>"From above"</h2>
      <p>
        if playback.showing is :perfect_dash(_) { "This dash takes " } else { "Your line takes " }
        <b id="line-time">{in_seconds(shown.line.ticks())}</b>
      </p>
    </header>
    <div class="board">
      <Easel
        id="above"
        scene={shown.scene}
        viewpoint={:above}
        aria-label="The carousel from above"
        tabindex="0"
        on.keydown={draw_by_key(event)}
        on.pointerdown={if event.button == 0 { sketch.press(event.id, spot_under(event)) }}
        on.pointermove={sketch.drag(event.id, spot_under(event))}
        on.pointerup={sketch.release(event.id)}
        on.pointercancel={sketch.cancel(event.id)}
      />
      if sketch.is_blank { <p class="hint"><span>"Drag from here"</span></p> }
    </div>
    <Tools/>
  </section>
}

view Tools() {
  <footer>
    <Button
      class="ghost small"
      data-tip="Stand at the end of your line, to let a pole go by or a gripping ring carry you"
      data-tip-keys="W"
      is_off={not sketch.can_extend}
      on.press={sketch.wait()}
    >
      <Icon name={icons.hourglass}/>"Wait 0.2s"
    </Button>
    <Button class="ghost small" is_off={not sketch.can_undo} on.press={sketch.undo_last()}>
      <Icon name={icons.undo_2}/>"Undo"
    </Button>
    <Button
      class="ghost small"
      is_off={sketch.is_blank or not sketch.can_draw}
      on.press={sketch.clear()}
    >
      <Icon name={icons.eraser}/>"Clear"
    </Button>
  </footer>
}
