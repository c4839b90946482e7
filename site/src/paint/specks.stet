// Paints a speck. Its size and shade come from its weight, so it looks the same wherever it goes.
import browser
import ../speck { Speck }
import ../vector { Vector }
import ./pen { Pen, fill_polygon, oval }

pub fn paint_speck(pen: Pen, speck: Speck, seconds: F64) {
  quirk = F64(speck.weight % 97) / 97.0
  spin = 40.0 * quirk + (if speck.place is :air { speck.position.y / 9.0 } else { 0.0 })
  match speck.kind {
    :ash => paint_flake(pen, speck.position, quirk, spin)
    :glitter => paint_spangle(pen, speck.position, quirk, spin + 2.0 * seconds)
  }

  if speck.is_stray() {
    pen.stroke_style = "#ff4a3d"
    pen.line_width = 1.5
    oval(pen, speck.position.x, speck.position.y, 6.0, 6.0)
    pen.stroke()
  }
}

fn paint_flake(pen: Pen, at: Vector, quirk: F64, spin: F64) {
  pen.fill_style = "hsl(35 5% {(58.0 + 32.0 * quirk).round()}%)"
  oval(pen, at.x, at.y, 4.6 - 1.6 * quirk, 2.3, tilt: spin)
  pen.fill()
}

fn paint_spangle(pen: Pen, at: Vector, quirk: F64, spin: F64) {
  flash = max(spin.sin(), 0.0).powi(24)
  pen.fill_style = "hsl(44 100% {(46.0 + 16.0 * quirk + 30.0 * flash).round()}%)"
  fill_diamond(pen, at, 4.0, 4.6)
  if flash > 0.2 {
    fill_diamond(pen, at, 11.0 * flash, 1.0)
    fill_diamond(pen, at, 1.0, 11.0 * flash)
  }
}

fn fill_diamond(pen: Pen, at: Vector, across: F64, down: F64) {
  (x, y) = (at.x, at.y)
  fill_polygon(pen, [(x - across, y), (x, y - down), (x + across, y), (x, y + down)])
}
