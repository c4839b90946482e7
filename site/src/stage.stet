// The picture of the hearth, which is also one big button.
import browser
import ./crystal { ticks_per_second }
import ./game
import ./heat
import ./paint/arcs { Marks }
import ./paint/fireplace { paint_fireplace }
import ./paint/pen { fit_to_screen }
import ./paint/scene { paint_scene, scene_height, scene_width }
import ./readings { coaching }

fn keep_backdrop_sharp(canvas: HTMLCanvasElement) {
  pen = canvas.get_context("2d") else return

  // A browser may wipe a canvas, as when its graphics driver restarts, and leaves the pen unscaled.
  canvas.on_contextrestored(_ => {
    _ = fit_to_screen(pen, scene_width, scene_height)
    paint_fireplace(pen)
  })

  loop {
    if fit_to_screen(pen, scene_width, scene_height) { paint_fireplace(pen) }
    _ = await Window.next_frame()
  }
}

fn animate(canvas: HTMLCanvasElement) {
  pen = canvas.get_context("2d") else return
  loop {
    _ = await Window.next_frame()
    is_calm = Window.matches_media("(prefers-reduced-motion: reduce)")
    seconds = F64(game.round.world.arm.ticks) / F64(ticks_per_second)
    marks = Marks { heat: game.attempt.recent_heat(), guide: game.guide }
    paint_scene(pen, game.round.world, marks, game.is_heating, if is_calm { 0.0 } else { seconds })
  }
}

// Heats the crystal for as long as a pointer is held down on its children.
pub view HeatZone(children: view(), ...div) {
  <div
    ...
    on.pointerdown={if event.button == 0 { game.press(:pointer(event.id)) }}
    // Listening for moves keeps hold of a pointer that slides off before it's let go.
    on.pointermove={}
    on.pointerup={heat.release(:pointer(event.id))}
    on.pointercancel={heat.release(:pointer(event.id))}
    on.contextmenu.prevent={}
  >
    children()
  </div>
}

fn caption() -> Str {
  if game.attempt.player is :replay(_) {
    if game.is_paused { return "Replay paused. Press to carry on." }
    return "Replay. Press to have a go yourself."
  }

  if game.is_paused { return "Paused. Press to carry on." }
  if game.is_watching { return "Demonstration. Press to have a go yourself." }
  if game.score.is_finished() { return "Every speck is in a dish." }
  if not game.score.can_still_pass() {
    return "Too many are in the wrong dish for a star. Start over, or practice on."
  }

  if game.score.swings == 0 {
    return "Press and hold here, or on Space, to heat the crystal."
  }

  if game.level == :first_ash { coaching(game.round.world, game.is_heating) } else { "" }
}

pub view Stage() {
  <HeatZone class="stage">
    <canvas aria-hidden="true" on.mount={await keep_backdrop_sharp(element)}></canvas>
    <canvas
      id="scene"
      role="img"
      aria-label="A crystal swings on an arm, over a hearth and its dishes"
      on.mount={await animate(element)}
    ></canvas>
    <p class="caption" role="status">{caption()}</p>
    if game.attempt.is_practice { <p class="practice">"Practice"</p> }
    if game.shown_rake != :usual { <p class="raked">"Raked {game.shown_rake.name}"</p> }
  </HeatZone>
}
