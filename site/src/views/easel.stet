// A square canvas that stays sharp at any size, and is painted again only when something changes.
import browser
import ../paint/picture { Scene }
import ../rules/carousel { Viewpoint }

pub view Easel(scene: Scene, viewpoint: Viewpoint, ...canvas) {
  var surface: HTMLCanvasElement? = none
  var pixels = 0

  fn attach(element: HTMLCanvasElement) {
    @surface = element
    ResizeObserver(_ => {
      @pixels =
        (F64(element.client_width) * window.device_pixel_ratio).round().to_int_clamped(0, 4096)
    }).observe(element)
  }

  task repaint {
    restart on scene, viewpoint, @pixels

    element = @surface else return
    if element.width != @pixels or element.height != @pixels {
      element.width = @pixels
      element.height = @pixels
    }

    pen = element.get_context("2d") else return
    picture.paint(pen, F64(@pixels), scene, viewpoint)
  }

  <canvas role="img" on.mount={attach(element)} ...></canvas>
}
