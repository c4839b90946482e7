// A strip chart of the last few seconds, with the temperature above and the charge below.
import browser
import ../crystal { Crystal }
import ../hearth { Kind }
import ../round { history_size }
import ./charge { on_scale }
import ./pen {
  Pen, charge_color, ember_color, fill_circle, fit_to_screen, kind_color, lines, negative_color,
  positive_color,
}

const width = 340.0
const height = 190.0

// The present is here, and the labels are to its right.
const now_x = 288.0

const cold_y = 42.0
const hot_y = 5.0
const zero_y = 120.0
const charge_height = 66.0

fn temperature_y(crystal: Crystal) -> F64 { cold_y + (hot_y - cold_y) * crystal.warmth() }
fn charge_y(charge: Int) -> F64 { zero_y - charge_height * on_scale(charge) }

pub fn paint_chart(pen: Pen, history: [Crystal]) {
  _ = fit_to_screen(pen, width, height)
  pen.clear_rect(0, 0, width, height)
  pen.font = "12px system-ui, sans-serif"
  pen.text_baseline = :middle
  pen.line_width = 2
  pen.line_join = :round

  for side in [-1.0, 1.0] {
    paint_band(pen, :ash, side, on_scale(Kind.glitter.lightest))
    paint_band(pen, :glitter, side, 1.0)
  }

  paint_temperature(pen, history)
  paint_charge(pen, history)
}

// A band begins where the pull holds the heaviest speck of its kind.
fn paint_band(pen: Pen, kind: Kind, side: F64, end: F64) {
  near = zero_y + side * charge_height * on_scale(kind.heaviest)
  far = zero_y + side * charge_height * end
  pen.fill_style = kind_color(kind).css(opacity: 0.17)
  pen.fill_rect(0, near, width, far - near)
  pen.fill_style = kind_color(kind).css()
  pen.fill_text(kind.name, now_x + 11.0, (near + far) / 2.0)
}

fn paint_temperature(pen: Pen, history: [Crystal]) {
  pen.stroke_style = ember_color.css()
  trace_history(pen, history, temperature_y)
  pen.stroke()
  pen.line_to(now_x, cold_y)
  pen.line_to(0, cold_y)
  pen.fill_style = ember_color.css(opacity: 0.22)
  pen.fill()

  pen.fill_style = ember_color.css()
  pen.fill_text("heat", now_x + 11.0, (cold_y + hot_y) / 2.0)
  fill_circle(pen, now_x, temperature_y(history[history_size - 1]), 4.0)
}

fn paint_charge(pen: Pen, history: [Crystal]) {
  pen.fill_style = "#4a3d37"
  pen.fill_rect(0, zero_y - 0.5, width, 1)

  by_sign = pen.create_linear_gradient(0, zero_y, 0, zero_y + 3.0)
  by_sign.add_color_stop(0, positive_color.css())
  by_sign.add_color_stop(1, negative_color.css())
  pen.stroke_style = by_sign
  trace_history(pen, history, crystal => charge_y(crystal.charge))
  pen.stroke()

  charge = history[history_size - 1].charge
  pen.fill_style = charge_color(charge).css()
  fill_circle(pen, now_x, charge_y(charge), 4.5)
}

fn trace_history(pen: Pen, history: [Crystal], y_of: fn(Crystal) -> F64) {
  step = now_x / F64(history_size - 1)
  lines(pen, List.filled_by(history_size, i => (step * F64(i), y_of(history[i]))))
}
