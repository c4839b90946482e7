import ./game
import ./instruments { Instruments }
import ./stage { Stage }

fn key_down(event: KeyEvent) {
  if event.key != " " { return }
  event.prevent_default()
  game.press(:key(event.key))
}

view Page() {
  <main class="dark" on.keydown={key_down(event)} on.keyup={game.release(:key(event.key))}>
    <header><h1>"The Ash Puller"</h1></header>
    <div class="play">
      <Stage/>
      <Instruments/>
    </div>
  </main>
}
