// Short words for the strokes that every picture is made of.
import browser
import math { tau }

pub const ink = "#3a2618"

pub data Brush { pen: CanvasRenderingContext2D }

// Wipes the canvas, and scales it to be `height` units tall. Returns how many units wide it is.
pub fn Brush.start(self, height: F64) -> F64 {
  canvas = @pen.canvas
  ratio = min(window.device_pixel_ratio, 2.0)
  across = (F64(canvas.client_width) * ratio).to_int_clamped(1, 8192)
  down = (F64(canvas.client_height) * ratio).to_int_clamped(1, 8192)
  if canvas.width != across { canvas.width = across }
  if canvas.height != down { canvas.height = down }
  scale = F64(down) / height
  @pen.reset_transform()
  @pen.clear_rect(0, 0, across, down)
  @pen.scale(scale, scale)
  @pen.line_cap = :round
  @pen.line_join = :round
  @pen.text_align = :center
  @pen.text_baseline = :middle
  F64(across) / scale
}

// Draws with the origin moved to a point. A `facing` of -1 mirrors the drawing.
pub fn Brush.at(
  self,
  x: F64,
  y: F64,
  scale: F64 = 1.0,
  angle: F64 = 0.0,
  facing: F64 = 1.0,
  draw: fn(),
) {
  @pen.save()
  @pen.translate(x, y)
  @pen.scale(scale * facing, scale)
  @pen.rotate(angle)
  draw()
  @pen.restore()
}

pub fn Brush.faded(self, opacity: F64, draw: fn()) {
  if opacity <= 0.0 { return }
  @pen.save()
  @pen.global_alpha = @pen.global_alpha * min(opacity, 1.0)
  draw()
  @pen.restore()
}

pub fn Brush.box(self, color: Str, x: F64, y: F64, width: F64, height: F64, radius: F64 = 0.0) {
  @pen.fill_style = color
  @pen.begin_path()
  @pen.round_rect(x, y, width, height, radius)
  @pen.fill()
}

// Fills the picture's width with a gradient that runs from `top` down to `bottom`.
pub fn Brush.band(self, upper: Str, lower: Str, top: F64, bottom: F64, width: F64) {
  gradient = @pen.create_linear_gradient(0, top, 0, bottom)
  gradient.add_color_stop(0, upper)
  gradient.add_color_stop(1, lower)
  @pen.fill_style = gradient
  @pen.fill_rect(0, top, width, bottom - top)
}

pub fn Brush.oval(self, color: Str, x: F64, y: F64, across: F64, down: F64, angle: F64 = 0.0) {
  @pen.fill_style = color
  @pen.begin_path()
  @pen.ellipse(x, y, across, down, angle, 0, tau)
  @pen.fill()
}

pub fn Brush.dot(self, color: Str, x: F64, y: F64, radius: F64) {
  @oval(color, x, y, radius, radius)
}

// These two take a path in SVG's notation.
pub fn Brush.shape(self, color: Str, path: Str) {
  @pen.fill_style = color
  @pen.fill(Path2D(path))
}

pub fn Brush.line(self, color: Str, width: F64, path: Str) {
  @pen.stroke_style = color
  @pen.line_width = width
  @pen.stroke(Path2D(path))
}

pub fn Brush.write(self, color: Str, size: F64, x: F64, y: F64, text: Str) {
  @pen.font = "bold {size}px ui-rounded, 'Trebuchet MS', 'Liberation Sans', sans-serif"
  @pen.fill_style = color
  @pen.fill_text(text, x, y)
}
