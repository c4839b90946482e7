// Paints an arc for each way that the arm swings, and the marks on them. The origin is the pivot.
import browser
import math { pi }
import ../arm { angle_at, pivot, widest_angle }
import ../stretch { Stretch }
import ./pen { Pen, fill_polygon, lines }

// The heading is 1 to the right, and -1 to the left.
table Way   | first_phase: F64 | radius: F64 | heading: F64 {
  rightward | 0.0              | 402.0       | 1.0
  leftward  | 1.0              | 434.0       | -1.0
}

const track_color = "#3a2e29"
const arrow_color = "#a08a7a"
const heat_color = "#ff8b42"
const guide_color = "#35c98e"

// Where the heat was on, and where the guide says to press.
pub data Marks { heat: List<Stretch>, guide: List<Stretch> }

pub fn paint_arcs(pen: Pen, marks: Marks) {
  pen.save()
  pen.translate(pivot.x, pivot.y)
  for way in Way.all {
    paint_stretches(pen, way, [Stretch { from: 0.0, to: 2.0 }], track_color, 12.0)
    paint_arrows(pen, way)

    // The guide is wider, so that it still shows on both sides of a press that follows it.
    paint_stretches(pen, way, marks.guide, guide_color, 26.0)
    paint_stretches(pen, way, marks.heat, heat_color, 12.0)
  }

  pen.restore()
}

// Paints the part of each stretch that goes this way.
fn paint_stretches(pen: Pen, way: Way, stretches: [Stretch], color: Str, width: F64) {
  pen.stroke_style = color
  pen.line_width = width
  for stretch in stretches {
    for part in stretch.in_each_trip() {
      (from, to) = (max(part.from, way.first_phase), min(part.to, way.first_phase + 1.0))
      if from >= to { continue }
      (one_end, other_end) = (pi / 2.0 - angle_at(from), pi / 2.0 - angle_at(to))
      pen.begin_path()
      pen.arc(0, 0, way.radius, min(one_end, other_end), max(one_end, other_end))
      pen.stroke()
    }
  }
}

// Chevrons run along the arc, and it ends in an arrowhead.
fn paint_arrows(pen: Pen, way: Way) {
  y = way.radius
  step = widest_angle / 4.0
  pen.save()
  pen.scale(way.heading, 1)
  pen.rotate(widest_angle)
  pen.stroke_style = arrow_color
  pen.line_width = 2.5
  for _ in 0..7 {
    pen.rotate(-step)
    lines(pen, [(-3.0, y - 4.5), (3.0, y), (-3.0, y + 4.5)])
    pen.stroke()
  }

  pen.rotate(-step)
  pen.fill_style = arrow_color
  fill_polygon(pen, [(0.0, y - 15.0), (28.0, y), (0.0, y + 15.0)])
  pen.restore()
}
