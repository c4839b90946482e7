// Paints the iron basin and the dishes.
import browser
import ../hearth { Dish, floor_y, wall_distance }
import ../vector { Vector }
import ./pen { Pen, blend, glow, kind_color, oval }
import ./scene { scene_width }

// A label has its usual size, in the scene's units, unless that comes to too few screen pixels.
const usual_label_size = 16.0
const least_label_pixels = 11.0

pub fn paint_basin(pen: Pen) {
  pen.fill_style = blend(pen, (0.0, 545.0), (0.0, 640.0), ["#1b1413", "#150f0e", "#2a130b"])
  basin_band(pen, 16.0, 38.0)
  pen.fill_style = across_basin(pen, "#1d1817", "#3a302d")
  basin_band(pen, -17.0, 17.0)
  pen.fill_style = across_basin(pen, "#33271f", "#7c6352")
  basin_band(pen, -19.0, -17.0)
  basin_band(pen, 16.0, 19.5)
  pen.fill_style = across_basin(pen, "#6e2a0e", "#e8702a")
  basin_band(pen, 37.0, 39.0)

  pen.fill_style = "#54423a"
  for i in -7..=7 {
    x = 52.0 * F64(i)
    oval(pen, x, floor_y(x) + 28.0, 2.5, 2.5)
    pen.fill()
  }
}

fn across_basin(pen: Pen, edge: Str, middle: Str) -> CanvasGradient {
  blend(pen, (-wall_distance, 0.0), (wall_distance, 0.0), [edge, middle, edge])
}

// Fills the strip that lies between these two distances below the hearth's floor.
fn basin_band(pen: Pen, top: F64, bottom: F64) {
  edge_y = floor_y(wall_distance)
  control_y = 2.0 * floor_y(0.0) - edge_y
  pen.begin_path()
  pen.move_to(-wall_distance, edge_y + top)
  pen.quadratic_curve_to(0, control_y + top, wall_distance, edge_y + top)
  pen.line_to(wall_distance, edge_y + bottom)
  pen.quadratic_curve_to(0, control_y + bottom, -wall_distance, edge_y + bottom)
  pen.fill()
}

// Ash goes in pewter, and glitter in brass. A dish shines as it gathers its share of them.
pub fn paint_dish(pen: Pen, dish: Dish, share: F64) {
  (shade, shine, inside) = match dish.kind {
    :ash => ("#5d6470", "#e3e8ee", "#171c2a")
    :glitter => ("#8a5a14", "#ffdf86", "#2e0d12")
  }

  radius = dish.radius
  metal = blend(pen, (-radius, 0.0), (radius, 0.0), [shade, shine, shine, shade])
  foot_y = max(floor_y(dish.x) - dish.rim_y() + 4.0, 38.0)
  pen.save()
  pen.translate(dish.x, dish.rim_y())
  glow(pen, Vector {}, 1.5 * radius, kind_color(dish.kind), 0.55 * share)

  pen.fill_style = shade
  pen.fill_rect(-7, 20, 14, foot_y - 20.0)
  oval(pen, 0.0, foot_y, 0.4 * radius, 5.0)
  pen.fill()

  pen.fill_style = metal
  pen.begin_path()
  pen.move_to(-radius, 0)
  pen.bezier_curve_to(-0.95 * radius, 48, 0.95 * radius, 48, radius, 0)
  pen.fill()

  pen.fill_style = inside
  pen.stroke_style = shine
  pen.line_width = 2.5
  oval(pen, 0.0, 0.0, radius, 11.0)
  pen.fill()
  pen.stroke()

  paint_label(pen, dish.kind.label, inside, shine)
  pen.restore()
}

// A label that has been enlarged may not fit on the dish's side, so it goes on a plate.
fn paint_label(pen: Pen, label: Str, ink: Str, plate: Str) {
  units_per_pixel = scene_width / F64(max(pen.canvas.client_width, 1))
  size = max(usual_label_size, (least_label_pixels * units_per_pixel).ceil())
  pen.font = "bold {size}px Georgia, serif"
  pen.text_align = :center
  if size > usual_label_size {
    width = pen.measure_text(label).width + 0.6 * size
    pen.fill_style = plate
    pen.begin_path()
    pen.round_rect(-width / 2.0, 14, width, 1.2 * size, 0.3 * size)
    pen.fill()
  }

  pen.fill_style = ink
  pen.fill_text(label, 0, 12.0 + size)
}
