// Paints the arm and all that it carries. Here the origin is the tip, and the pivot is straight up.
import browser
import ../arm { arm_length, pivot }
import ../crystal { Crystal }
import ../vector { Vector }
import ../world { World }
import ./charge { paint_field, paint_gauge }
import ./pen { Pen, blend, ember_color, fill_circle, fill_polygon, glow, lines }

const brass: [Str] = ["#6b4718", "#f2d48a", "#b4842f", "#553710"]

pub fn paint_pendulum(pen: Pen, world: World, is_heating: Bool, seconds: F64) {
  pen.save()
  pen.translate(pivot.x, pivot.y)
  pen.rotate(-world.arm.angle())
  pen.translate(0, arm_length)
  paint_field(pen, world.crystal, seconds)
  if is_heating { glow(pen, Vector { y: -56.0 }, 90.0, ember_color, 0.75) }
  paint_rod(pen)
  paint_gauge(pen, world.crystal)
  paint_tourmaline(pen, world.crystal)
  paint_coil(pen, is_heating)
  pen.restore()
}

fn paint_rod(pen: Pen) {
  pen.fill_style = blend(pen, (-4.0, 0.0), (4.0, 0.0), brass)
  pen.fill_rect(-4, -arm_length, 8, arm_length - 80.0)
  pen.fill_style = blend(pen, (-20.0, 0.0), (20.0, 0.0), brass)
  fill_circle(pen, 0.0, -arm_length, 19.0)
  fill_polygon(pen, [
    (-7.0, -96.0), (7.0, -96.0), (23.0, -80.0), (23.0, -72.0), (-23.0, -72.0), (-23.0, -80.0),
  ])
  pen.fill_style = "#3a250b"
  fill_circle(pen, 0.0, -arm_length, 6.0)
}

// It's a watermelon tourmaline, which runs from green to pink along its length.
fn paint_tourmaline(pen: Pen, crystal: Crystal) {
  lines(pen, [(-20.0, -72.0), (20.0, -72.0), (20.0, 12.0), (3.0, 27.0), (-20.0, 15.0)])
  pen.fill_style =
    blend(pen, (0.0, -72.0), (0.0, 27.0), ["#0a4f38", "#1f9c6b", "#9fdcae", "#f0709a", "#c21a5c"])
  pen.fill()
  pen.fill_style = ember_color.css(opacity: 0.5 * crystal.warmth())
  pen.fill()

  pen.fill_style = "rgb(255 255 255 / 0.22)"
  fill_polygon(pen, [(-20.0, -72.0), (-9.0, -72.0), (-9.0, 9.0), (-20.0, 15.0)])
  fill_polygon(pen, [(-9.0, 9.0), (9.0, 7.0), (3.0, 27.0)])
  pen.fill_style = "rgb(20 0 20 / 0.3)"
  fill_polygon(pen, [(9.0, -72.0), (20.0, -72.0), (20.0, 12.0), (3.0, 27.0), (9.0, 7.0)])
  pen.fill_style = "rgb(255 255 255 / 0.4)"
  for groove in [(-15.0, 70.0), (-9.0, 81.0), (-3.0, 52.0), (3.0, 66.0)] {
    pen.fill_rect(groove.0, -72, 0.8, groove.1)
  }
}

fn paint_coil(pen: Pen, is_heating: Bool) {
  pen.stroke_style = if is_heating { "#ffe9a8" } else { "#a35a32" }
  pen.line_width = 3.5
  pen.line_cap = :round
  for y in [-68.0, -59.0, -50.0] {
    pen.begin_path()
    pen.move_to(-23, y)
    pen.quadratic_curve_to(0, y + 9.0, 23, y + 3.0)
    pen.stroke()
  }
}
