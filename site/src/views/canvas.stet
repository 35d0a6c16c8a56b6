// A canvas that follows a picture's data, and the size that the style sheet gives it.
import browser
import /site/src/figures { Kick }
import /site/src/paint/kicks
import /site/src/paint/pen { Pen }
import /site/src/paint/scene { Scene }
import /site/src/paint/water

pub type Picture = basin | caustics | scene(Scene) | kicks(Kick?, Kick?)

fn Picture.paint(self, canvas: HTMLCanvasElement) {
  span = if self is :kicks(_, _) { kicks.span } else { water.span }
  pen = Pen.start(canvas, span) else return
  match self {
    :basin => water.paint_basin(pen)
    :caustics => water.paint_caustics(pen)
    :scene(shown) => shown.paint(pen)
    :kicks(first, second) => kicks.paint_kicks(pen, first, second)
  }
}

pub view Canvas(picture: Picture, ...canvas) {
  var surface: HTMLCanvasElement? = none
  var width = 0

  fn watch(element: HTMLCanvasElement) {
    @surface = element
    ResizeObserver(_ => @width = element.client_width).observe(element)
  }

  task repaint {
    restart on picture, @width

    if @surface is some(surface) { picture.paint(surface) }
  }

  <canvas on.mount={watch(element)} ...></canvas>
}
