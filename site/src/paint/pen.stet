// Shapes and colors that all the pictures share.
import browser
import math { tau }
import ../hearth { Kind }
import ../vector { Vector }

pub type Pen = CanvasRenderingContext2D

pub data Color { red: Int, green: Int, blue: Int }

pub const positive_color = Color { red: 255, green: 122, blue: 150 }
pub const negative_color = Color { red: 104, green: 200, blue: 255 }
pub const ember_color = Color { red: 255, green: 120, blue: 36 }

pub table kind_color(kind: Kind) -> Color {
  :ash     => Color { red: 208, green: 205, blue: 200 }
  :glitter => Color { red: 255, green: 204, blue: 64 }
}

pub fn Color.css(self, opacity: F64 = 1.0) -> Text {
  "rgb({@red} {@green} {@blue} / {opacity.to_fixed(3)})"
}

pub fn charge_color(charge: Int) -> Color {
  if charge < 0 { negative_color } else { positive_color }
}

// Matches a canvas's pixels to the screen's, and scales its pen so that the picture is always
// `width` by `height`. Returns true if the size changed, which wipes the canvas.
pub fn fit_to_screen(pen: Pen, width: F64, height: F64) -> Bool {
  canvas = pen.canvas
  across = (F64(canvas.client_width) * min(window.device_pixel_ratio, 2.0)).round()
  pixels = (across.to_int_clamped(1, 4096), (across * height / width).to_int_clamped(1, 4096))
  is_resized = pixels != (canvas.width, canvas.height)
  if is_resized {
    canvas.width = pixels.0
    canvas.height = pixels.1
  }

  pen.reset_transform()
  pen.scale(F64(pixels.0) / width, F64(pixels.1) / height)
  is_resized
}

// The colors are spread evenly from one point to the other.
pub fn blend(pen: Pen, from: (F64, F64), to: (F64, F64), colors: [Str]) -> CanvasGradient {
  gradient = pen.create_linear_gradient(from.0, from.1, to.0, to.1)
  for i, color in colors {
    gradient.add_color_stop(F64(i) / F64(colors.size - 1), color)
  }

  gradient
}

pub fn glow(pen: Pen, at: Vector, radius: F64, color: Color, strength: F64) {
  light = pen.create_radial_gradient(at.x, at.y, 0, at.x, at.y, radius)
  light.add_color_stop(0, color.css(opacity: strength))
  light.add_color_stop(0.4, color.css(opacity: 0.35 * strength))
  light.add_color_stop(1, color.css(opacity: 0.0))
  pen.fill_style = light
  pen.fill_rect(at.x - radius, at.y - radius, 2.0 * radius, 2.0 * radius)
}

// These two begin a path, for the caller to fill or stroke.
pub fn oval(pen: Pen, x: F64, y: F64, across: F64, down: F64, tilt: F64 = 0.0) {
  pen.begin_path()
  pen.ellipse(x, y, across, down, tilt, 0, tau)
}

pub fn lines(pen: Pen, points: [(F64, F64)]) {
  pen.begin_path()
  for point in points { pen.line_to(point.0, point.1) }
}

pub fn fill_polygon(pen: Pen, corners: [(F64, F64)]) {
  lines(pen, corners)
  pen.fill()
}

pub fn fill_circle(pen: Pen, x: F64, y: F64, radius: F64) {
  oval(pen, x, y, radius, radius)
  pen.fill()
}
