// Paints a speck. Its size and shade come from its weight, so it looks the same wherever it goes.
import browser
import ../hearth { Kind }
import ../speck { Speck }
import ../vector { Vector }
import ./pen { Pen, fill_polygon, oval }

// A tint is a hue and a saturation. A speck turns red in the wrong dish.
const stray_tint = "2 95%"

table natural_tint(kind: Kind) -> Str {
  :ash     => "35 5%"
  :glitter => "44 100%"
}

pub fn paint_speck(pen: Pen, speck: Speck, seconds: F64) {
  quirk = F64(speck.weight % 97) / 97.0
  spin = 40.0 * quirk + (if speck.place is :air { speck.position.y / 9.0 } else { 0.0 })
  tint = if speck.is_stray() { stray_tint } else { natural_tint(speck.kind) }
  match speck.kind {
    :ash => paint_flake(pen, speck.position, tint, quirk, spin)
    :glitter => paint_spangle(pen, speck.position, tint, quirk, spin + 2.0 * seconds)
  }
}

fn paint_flake(pen: Pen, at: Vector, tint: Str, quirk: F64, spin: F64) {
  pen.fill_style = "hsl({tint} {(58.0 + 32.0 * quirk).round()}%)"
  oval(pen, at.x, at.y, 4.6 - 1.6 * quirk, 2.3, tilt: spin)
  pen.fill()
}

fn paint_spangle(pen: Pen, at: Vector, tint: Str, quirk: F64, spin: F64) {
  flash = max(spin.sin(), 0.0).powi(24)
  pen.fill_style = "hsl({tint} {(46.0 + 16.0 * quirk + 30.0 * flash).round()}%)"
  fill_diamond(pen, at, 4.0, 4.6)
  if flash > 0.2 {
    fill_diamond(pen, at, 11.0 * flash, 1.0)
    fill_diamond(pen, at, 1.0, 11.0 * flash)
  }
}

fn fill_diamond(pen: Pen, at: Vector, across: F64, down: F64) {
  (x, y) = (at.x, at.y)
  fill_polygon(pen, [(x - across, y), (x, y - down), (x + across, y), (x, y + down)])
}
