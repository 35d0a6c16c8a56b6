// Strokes that all of the pictures share.
import browser
import math { tau }
import /site/src/plane { Point }

pub const serif = "Georgia, 'Liberation Serif', serif"
pub const sans = "system-ui, 'Liberation Sans', sans-serif"

// `pixel` is the size of one CSS pixel in the picture's units, for lines and letters that have to
// stay legible on a small screen.
pub data Pen { context: CanvasRenderingContext2D, pixel: F64 }

// Wipes a canvas and sizes it to the screen. It's then `span` units wide, with 0 in the middle.
pub fn Pen.start(canvas: HTMLCanvasElement, span: F64) -> Pen? {
  css_width = F64(canvas.client_width)
  if css_width == 0.0 { return none }
  width = (css_width * window.device_pixel_ratio).to_int_clamped(1, 4096)
  height = (F64(width * canvas.client_height) / css_width).to_int_clamped(1, 4096)
  if canvas.width != width or canvas.height != height {
    canvas.width = width
    canvas.height = height
  }

  context = try canvas.get_context("2d")
  context.reset()
  context.translate(F64(width) / 2.0, F64(height) / 2.0)
  context.scale(F64(width) / span, F64(width) / span)
  context.line_cap = :round
  context.line_join = :round
  context.text_align = :center
  context.text_baseline = :middle
  Pen { context, pixel: span / css_width }
}

// Paints at an opacity, and then undoes any change to the context's settings.
pub fn Pen.layer(self, opacity: F64, paint: fn()) {
  @context.save()
  @context.global_alpha = @context.global_alpha * opacity.clamp(0.0, 1.0)
  paint()
  @context.restore()
}

// Keeps the rest of this layer's paint off some discs, which mustn't overlap.
pub fn Pen.spare(self, centers: [Point], radius: F64) {
  @context.begin_path()
  @context.rect(-1e4, -1e4, 2e4, 2e4)
  for center in centers {
    @context.move_to(center.x + radius, center.y)
    @context.arc(center.x, center.y, radius, 0, tau)
  }

  @context.clip(:evenodd)
}

pub fn Pen.circle(self, center: Point, radius: F64) {
  @context.begin_path()
  @context.arc(center.x, center.y, radius, 0, tau)
}

pub fn Pen.disc(self, center: Point, radius: F64, color: Str) {
  @circle(center, radius)
  @context.fill_style = color
  @context.fill()
}

// A disc whose colors run from `light` out to its edge, each at a fraction of the way.
pub fn Pen.shaded_disc(self, center: Point, radius: F64, light: Point, stops: [(F64, Str)]) {
  shade = @context.create_radial_gradient(light.x, light.y, 0, center.x, center.y, radius)
  for (at, color) in stops { shade.add_color_stop(at, color) }
  @circle(center, radius)
  @context.fill_style = shade
  @context.fill()
}

pub fn Pen.stroke(self, color: Str, width: F64) {
  @context.stroke_style = color
  @context.line_width = width
  @context.stroke()
}

pub fn Pen.ring(self, center: Point, radius: F64, color: Str, width: F64) {
  @circle(center, radius)
  @stroke(color, width)
}

pub fn Pen.line(self, from: Point, to: Point, color: Str, width: F64) {
  @context.begin_path()
  @context.move_to(from.x, from.y)
  @context.line_to(to.x, to.y)
  @stroke(color, width)
}

pub fn Pen.arrow(self, from: Point, to: Point, color: Str, width: F64) {
  back = (from - to).normalize_or_zero() * min(4.0 * width, (from - to).length() / 2.0)
  @line(from, to, color, width)
  @line(to, to + back + back.perpendicular() * 0.55, color, width)
  @line(to, to + back - back.perpendicular() * 0.55, color, width)
}

// The browser rounds small fonts badly, so words are set at a fixed size and scaled.
pub fn Pen.write(self, words: Str, at: Point, size: F64, color: Str, font: Str = sans) {
  @layer(1.0, () => {
    @context.translate(at.x, at.y)
    @context.scale(size / 20.0, size / 20.0)
    @context.font = "600 20px {font}"
    @context.fill_style = color
    @context.fill_text(words, 0, 1)
  })
}
