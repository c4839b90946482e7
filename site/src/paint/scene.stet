// Paints everything that moves, from back to front.
import browser
import ../world { World }
import ./air { paint_air }
import ./arcs { Marks, paint_arcs }
import ./pen { Pen, fit_to_screen }
import ./pendulum { paint_pendulum }
import ./specks { paint_speck }
import ./vessels { paint_basin, paint_dish }

pub const scene_width = 900.0
pub const scene_height = 680.0

// `seconds` drives only the decoration, such as the glitter's twinkle.
pub fn paint_scene(pen: Pen, world: World, marks: Marks, is_heating: Bool, seconds: F64) {
  _ = fit_to_screen(pen, scene_width, scene_height)
  pen.clear_rect(0, 0, scene_width, scene_height)
  pen.translate(scene_width / 2.0, 0)

  specks = world.specks.sorted_by(speck => speck.spot.y)
  paint_air(pen, world.setup.draft, seconds)
  paint_arcs(pen, marks)
  paint_basin(pen)
  for speck in specks {
    if speck.place is :hearth { paint_speck(pen, speck, seconds) }
  }

  for dish in world.setup.dishes { paint_dish(pen, dish, world.share_in(dish)) }
  paint_pendulum(pen, world, is_heating, seconds)
  for speck in specks {
    if speck.place is not :hearth { paint_speck(pen, speck, seconds) }
  }
}
