// Sparks and wisps of draft. They're worked out from the time alone, and touch nothing.
import browser
import math { pi }
import random
import ../hearth { wall_distance }
import ../vector { Vector }
import ./pen { Pen, blend, ember_color, fill_circle, glow }

pub fn paint_air(pen: Pen, draft: F64, seconds: F64) {
  var rng = random.new(11)
  pen.save()
  pen.begin_path()
  pen.rect(-wall_distance, 0, 2.0 * wall_distance, 1000)
  pen.clip()
  for x in [-310.0, -180.0, 170.0, 320.0] {
    flicker = (seconds * (1.0 + 2.0 * rng.float()) + x).sin()
    glow(pen, Vector { x, y: 650.0 }, 100.0, ember_color, 0.22 + 0.14 * flicker)
  }

  for _ in 0..22 { paint_spark(pen, edit rng, draft, seconds) }
  if draft != 0.0 {
    for _ in 0..16 { paint_wisp(pen, edit rng, draft * seconds) }
  }

  pen.restore()
}

fn paint_spark(pen: Pen, edit rng: random.Rng, draft: F64, seconds: F64) {
  source_x = wall_distance * (2.0 * rng.float() - 1.0)
  age = (rng.float() + seconds / (3.0 + 4.0 * rng.float())).floor_mod(1.0)
  x = source_x + 14.0 * (9.0 * age + source_x).sin() + draft * age * age
  pen.fill_style = ember_color.css(opacity: 0.8 * (1.0 - age))
  fill_circle(pen, x, 640.0 - 420.0 * age, 1.8 - age)
}

fn paint_wisp(pen: Pen, edit rng: random.Rng, distance: F64) {
  x = (1100.0 * rng.float() + distance * (0.8 + 0.4 * rng.float())).floor_mod(1100.0) - 620.0
  y = 250.0 + 280.0 * rng.float()
  bend = 16.0 * (pi * x / 300.0).sin()
  (clear, pale) = ("rgb(200 220 255 / 0)", "rgb(200 220 255 / 0.35)")
  pen.stroke_style = blend(pen, (x, y), (x + 170.0, y), [clear, pale, pale, clear])
  pen.line_width = 1.4
  pen.begin_path()
  pen.move_to(x, y)
  pen.bezier_curve_to(x + 60.0, y - bend, x + 110.0, y + bend, x + 170.0, y)
  pen.stroke()
}
