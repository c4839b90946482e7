// The crystal's readings, and their chart.
import browser
import ./game
import ./paint/chart { paint_chart }
import ./readings { charge_text, grip_text, temperature_text }

fn animate(canvas: HTMLCanvasElement) {
  pen = canvas.get_context("2d") else return
  loop {
    paint_chart(pen, game.round.history)
    _ = await Window.next_frame()
  }
}

pub view Instruments() {
  live crystal = game.round.world.crystal

  <section class="instruments" aria-label="The crystal">
    <dl class="figures">
      <div><dt>"Heat"</dt><dd class="warm">{temperature_text(@crystal)}</dd></div>
      <div>
        <dt>"Charge"</dt>
        <dd class={if @crystal.charge < 0 { "negative" } else { "positive" }}>
          {charge_text(@crystal.charge)}
        </dd>
      </div>
      <div><dt>"Can hold"</dt><dd>{grip_text(@crystal.pull())}</dd></div>
    </dl>
    <canvas
      id="chart"
      role="img"
      aria-label="A chart of the heat and the charge over the last six seconds"
      on.mount={await animate(element)}
    ></canvas>
  </section>
}
