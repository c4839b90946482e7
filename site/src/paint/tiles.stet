// Paints a column of Delft tiles on each side of the fireplace.
import browser
import math { tau }
import ../hearth { wall_distance }
import ./pen { Pen, blend, fill_circle, fill_polygon, oval }

const tile_size = 58.0
const rows = 11

type Motif = windmill | flower | ship | tulip

pub fn paint_tiles(pen: Pen, top: F64) {
  height = F64(rows) * tile_size
  for side, left in [-wall_distance - tile_size, wall_distance] {
    for row in 0..rows {
      pen.save()
      pen.translate(left + tile_size / 2.0, top + (F64(row) + 0.5) * tile_size)
      paint_tile(pen, Motif.all[(row + 2 * side) % Motif.all.size])
      pen.restore()
    }

    // The only light comes from the coals below.
    pen.fill_style =
      blend(pen, (0.0, top), (0.0, top + height), ["rgb(16 9 8 / 0.66)", "rgb(110 45 5 / 0.2)"])
    pen.fill_rect(left, top, tile_size, height)
  }
}

fn paint_tile(pen: Pen, motif: Motif) {
  pen.fill_style = "#6f6558"
  pen.fill_rect(-29, -29, 58, 58)
  pen.fill_style = "#e6e2d6"
  pen.fill_rect(-28, -28, 56, 56)
  pen.fill_style = "#2b4d96"
  in_a_ring(pen, 4, () => {
    fill_polygon(pen, [(28.0, 28.0), (19.0, 28.0), (28.0, 19.0)])
    fill_circle(pen, 20.0, 20.0, 1.6)
  })

  match motif {
    :windmill => paint_windmill(pen)
    :flower => paint_flower(pen)
    :ship => paint_ship(pen)
    :tulip => paint_tulip(pen)
  }
}

fn in_a_ring(pen: Pen, count: Int, paint: fn()) {
  for _ in 0..count {
    paint()
    pen.rotate(tau / F64(count))
  }
}

fn paint_windmill(pen: Pen) {
  fill_polygon(pen, [(-2.5, -6.0), (2.5, -6.0), (6.0, 18.0), (-6.0, 18.0)])
  pen.fill_rect(-13, 18, 26, 1.5)
  pen.translate(0, -6)
  pen.rotate(0.7)
  in_a_ring(pen, 4, () => {
    pen.fill_rect(0, 0, 1, 18)
    pen.fill_rect(0, 6, 4.5, 12)
  })
}

fn paint_flower(pen: Pen) {
  fill_circle(pen, 0.0, 0.0, 3.0)
  in_a_ring(pen, 8, () => {
    oval(pen, 0.0, 11.5, 3.0, 6.5)
    pen.fill()
  })
}

fn paint_ship(pen: Pen) {
  fill_polygon(pen, [(-17.0, 7.0), (18.0, 6.0), (11.0, 14.0), (-12.0, 14.0)])
  fill_polygon(pen, [(0.0, -20.0), (0.0, 5.0), (-14.0, 5.0), (-9.0, -12.0)])
  fill_polygon(pen, [(2.0, -17.0), (15.0, 4.0), (2.0, 4.0)])
  pen.fill_rect(-9, 17, 18, 1.2)
}

fn paint_tulip(pen: Pen) {
  oval(pen, 0.0, -8.0, 7.0, 7.0)
  pen.fill()
  fill_polygon(pen, [
    (-7.0, -8.0), (-8.0, -19.0), (-3.0, -14.0), (0.0, -21.0), (3.0, -14.0), (8.0, -19.0),
    (7.0, -8.0),
  ])
  pen.fill_rect(-0.8, -2, 1.6, 22)
  for side in [-1.0, 1.0] {
    oval(pen, 6.5 * side, 11.0, 2.4, 10.0, tilt: 0.6 * side)
    pen.fill()
  }
}
