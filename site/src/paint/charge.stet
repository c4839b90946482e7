// Shows the charge where the player is already looking. The origin is the crystal's tip.
import browser
import ../crystal { Crystal, point }
import ../hearth { Kind }
import ../vector { Vector }
import ./pen { Pen, charge_color, fill_polygon, glow, kind_color, oval }

// The gauge and the chart both end here.
const fullest_charge = 115 * point

const gauge_bottom = -112.0
const gauge_height = 150.0

// A charge or a weight as a share of the scale, from -1 to 1.
pub fn on_scale(charge: Int) -> F64 { (F64(charge) / F64(fullest_charge)).clamp(-1.0, 1.0) }

// The dashes flow out of the tip while the crystal is positive, and into it while it's negative.
pub fn paint_field(pen: Pen, crystal: Crystal, seconds: F64) {
  strength = on_scale(crystal.pull()).sqrt()
  color = charge_color(crystal.charge)
  glow(pen, Vector {}, 50.0 + 130.0 * strength, color, 0.6 * strength)

  pen.save()
  pen.line_width = 1.6
  pen.set_line_dash([7.0, 7.0])
  pen.line_dash_offset = (40.0 * seconds).copysign(F64(crystal.charge))
  for _ in 0..2 {
    for ring in [1.0, 2.0, 3.0] {
      across = 14.0 + 15.0 * ring * strength
      pen.stroke_style = color.css(opacity: strength * (0.9 - 0.22 * ring))
      oval(pen, across + 4.0, -22.0, across, 44.0 + 11.0 * ring * strength)
      pen.stroke()
    }

    pen.scale(-1, 1)
  }

  pen.restore()
}

// A glass tube on the arm. Past each mark, the pull holds every speck of that kind.
pub fn paint_gauge(pen: Pen, crystal: Crystal) {
  pen.fill_style = "#120c0b"
  pen.stroke_style = "#b4842f"
  pen.line_width = 2.5
  pen.begin_path()
  pen.round_rect(-11, gauge_bottom - gauge_height - 5.0, 22, gauge_height + 10.0, 6)
  pen.fill()
  pen.stroke()

  pen.fill_style = charge_color(crystal.charge).css()
  pen.fill_rect(-7, gauge_bottom, 14, -gauge_height * on_scale(crystal.pull()))

  for kind in Kind.all {
    y = gauge_bottom - gauge_height * on_scale(kind.heaviest)
    pen.fill_style = kind_color(kind).css()
    pen.fill_rect(-12, y - 1.0, 24, 2)
    for side in [-1.0, 1.0] {
      fill_polygon(pen, [(11.0 * side, y), (22.0 * side, y - 6.0), (22.0 * side, y + 6.0)])
    }
  }
}
