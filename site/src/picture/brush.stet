// Draws on the canvas in the room's own coordinates.
import browser
import math { tau }
import ./camera { Camera, Point, foreshortening }

pub const ink = "#101a2b"
pub const chalk = "#fffdf7"

// All text goes through this, so that a test can read what's written on a canvas.
pub port Lettering {
  write(pen: CanvasRenderingContext2D, text: Str, x: F64, y: F64)
}

pub data CanvasLettering {}

pub CanvasLettering is Lettering {
  fn write(self, pen: CanvasRenderingContext2D, text: Str, x: F64, y: F64) {
    pen.fill_text(text, x, y)
  }
}

pub data Brush { pen: CanvasRenderingContext2D, camera: Camera }

// Adds a line through these points to the current path.
pub fn Brush.add_line(self, points: [Point]) {
  for i, point in points {
    pixel = @camera.project(point)
    if i == 0 { @pen.move_to(pixel.x, pixel.y) } else { @pen.line_to(pixel.x, pixel.y) }
  }
}

// Like every other size here, `width` is a share of a tile's side.
pub fn Brush.stroke_path(self, color: Str, width: F64) {
  @pen.stroke_style = color
  @pen.line_width = width * @camera.scale
  @pen.line_cap = :round
  @pen.line_join = :round
  @pen.stroke()
}

pub fn Brush.line(self, points: [Point], color: Str, width: F64) {
  @pen.begin_path()
  @add_line(points)
  @stroke_path(color, width)
}

pub fn Brush.outline(self, points: [Point], color: Str, width: F64) {
  @line(points + points[..1], color, width)
}

pub fn Brush.fill(self, points: [Point], color: Str) {
  @pen.begin_path()
  @add_line(points)
  @pen.fill_style = color
  @pen.fill()
}

// Starts a path with a circle that lies flat in the room.
pub fn Brush.begin_circle(self, center: Point, radius: F64) {
  (pixel, across) = (@camera.project(center), radius * @camera.scale)
  @pen.begin_path()
  @pen.ellipse(pixel.x, pixel.y, across, across * foreshortening, 0, 0, tau)
}

pub fn Brush.disc(self, center: Point, radius: F64, color: Str) {
  @begin_circle(center, radius)
  @pen.fill_style = color
  @pen.fill()
}

// Text on a rounded tag, which stays large enough to read on a small screen.
pub fn Brush.tag(self, at: Point, text: Str, background: Str, color: Str = ink) {
  pixel = @camera.project(at)
  size = (@camera.scale * 0.095).clamp(10.5, 15.0)
  @pen.font = "700 {size}px system-ui, sans-serif"
  height = size * 1.5
  width = max(height, @pen.measure_text(text).width + size * 0.8)
  @pen.begin_path()
  @pen.round_rect(pixel.x - width / 2.0, pixel.y - height / 2.0, width, height, height / 2.0)
  @pen.fill_style = background
  @pen.fill()
  @pen.fill_style = color
  @pen.text_align = :center
  Lettering.write(@pen, text, pixel.x, pixel.y + size * 0.36)
}

// Calls `paint` whenever a canvas needs it though its picture hasn't changed: when it first shows,
// when it's resized, and when the browser gives it back blank after its graphics restart.
pub fn keep_painted(canvas: HTMLCanvasElement, paint: later nonblocking fn()) {
  ResizeObserver(_ => paint()).observe(canvas)
  canvas.on_contextrestored(_ => paint())
}

// Wipes a canvas and matches it to the screen's pixels. The pen then draws in CSS pixels.
pub fn fresh_pen(canvas: HTMLCanvasElement) -> CanvasRenderingContext2D? {
  pen = try canvas.get_context("2d")
  (box, ratio) = (canvas.get_bounding_client_rect(), window.device_pixel_ratio)
  (width, height) = ((box.width * ratio).to_int_clamped(), (box.height * ratio).to_int_clamped())
  if canvas.width != width { canvas.width = width }
  if canvas.height != height { canvas.height = height }
  pen.reset_transform()
  pen.clear_rect(0, 0, width, height)
  pen.scale(ratio, ratio)
  pen
}
