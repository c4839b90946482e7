// Paints the Dutch fireplace behind the toy. Nothing here moves, so it has a canvas of its own.
import browser
import math { tau }
import random
import ../hearth { wall_distance }
import ../vector { Vector }
import ./pen { Pen, blend, ember_color, fill_circle, fill_polygon, glow, oval }
import ./scene { scene_height, scene_width }
import ./tiles { paint_tiles }

const mantel_height = 42.0

pub fn paint_fireplace(pen: Pen) {
  var rng = random.new(3)
  pen.translate(scene_width / 2.0, 0)
  paint_bricks(pen, edit rng)
  paint_fireback(pen)
  paint_soot(pen)
  paint_coals(pen, edit rng)
  paint_tiles(pen, mantel_height)
  paint_mantel(pen)
}

fn paint_bricks(pen: Pen, edit rng: random.Rng) {
  pen.fill_style = "#150d0a"
  pen.fill_rect(-wall_distance, 0, 2.0 * wall_distance, scene_height)
  for row in 0..23 {
    for column in -6..6 {
      pen.fill_style = "hsl({rng.between(8, 20)} {rng.between(30, 42)}% {rng.between(11, 17)}%)"
      pen.begin_path()
      pen.round_rect(76 * column + 38 * (row % 2), 30 * row, 73, 27, 3)
      pen.fill()
    }
  }
}

// A fireback is the cast-iron plate that shields the bricks. This one bears a sun, and the name
// that Dutch traders gave to tourmaline.
fn paint_fireback(pen: Pen) {
  pen.fill_style = "#171312"
  pen.stroke_style = "#2c231f"
  pen.line_width = 3
  for inset in [0, 14] {
    pen.begin_path()
    pen.round_rect(-190 + inset, 130 + inset, 380 - 2 * inset, 800, 190)
    pen.fill()
    pen.stroke()
  }

  pen.save()
  pen.translate(0, 280)
  pen.fill_style = "#2e2420"
  pen.font = "bold 25px Georgia, serif"
  pen.text_align = :center
  pen.fill_text("ASCHENTREKKER", 0, 128)
  fill_circle(pen, 0.0, 0.0, 32.0)
  for ray in 0..20 {
    fill_polygon(pen, [(-5.0, 39.0), (5.0, 39.0), (0.0, if ray % 2 == 0 { 86.0 } else { 66.0 })])
    pen.rotate(tau / 20.0)
  }

  pen.restore()
}

fn paint_soot(pen: Pen) {
  (soot, clear) = ("rgb(5 3 3 / 0.8)", "rgb(5 3 3 / 0)")
  pen.fill_style = blend(pen, (0.0, mantel_height), (0.0, 380.0), [soot, clear])
  pen.fill_rect(-wall_distance, 0, 2.0 * wall_distance, scene_height)
  pen.fill_style = blend(pen, (-wall_distance, 0.0), (wall_distance, 0.0), [
    soot,
    clear,
    clear,
    clear,
    clear,
    soot,
  ])
  pen.fill_rect(-wall_distance, 0, 2.0 * wall_distance, scene_height)
}

fn paint_coals(pen: Pen, edit rng: random.Rng) {
  glow(pen, Vector { y: scene_height }, 520.0, ember_color, 0.25)
  for x in [-270.0, -100.0, 100.0, 270.0] {
    glow(pen, Vector { x, y: 670.0 }, 150.0, ember_color, 0.9)
  }

  for y in [648.0, 662.0, 677.0] {
    for column in -14..=14 {
      (x, top) = (28.0 * F64(column) + 14.0 * rng.float(), y - 14.0 + 8.0 * rng.float())
      heat = "hsl({rng.between(10, 34)} 100% {rng.between(22, 58)}%)"
      pen.fill_style = blend(pen, (0.0, top), (0.0, top + 20.0), ["#1a100d", "#33140b", heat])
      oval(pen, x, top + 10.0, 11.0 + 8.0 * rng.float(), 9.0, tilt: rng.float() - 0.5)
      pen.fill()
    }
  }
}

fn paint_mantel(pen: Pen) {
  pen.fill_style = blend(pen, (0.0, 0.0), (0.0, mantel_height), ["#54341d", "#3c2313", "#2a170c"])
  pen.fill_rect(-scene_width / 2.0, 0, scene_width, mantel_height)
  pen.fill_style = "#6b4527"
  for y in [9.0, mantel_height - 2.0] { pen.fill_rect(-scene_width / 2.0, y, scene_width, 2) }
  pen.fill_style = "#23130a"
  for notch in -25..25 { pen.fill_rect(18 * notch + 6, 11, 6, 10) }
}
