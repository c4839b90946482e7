import icons { Icon }
import widgets/tabs
import ./game
import ./instruments { Instruments }
import ./levels { Level }
import ./results { Results }
import ./saved
import ./scoreboard { Scoreboard }
import ./stage { HeatZone, Stage }

// Space heats wherever the focus is, so it mustn't also click the button that was last used.
fn key_down(event: KeyEvent) {
  if event.key != " " { return }
  event.prevent_default()
  if not event.repeat { game.press(:key(event.key)) }
}

fn key_up(event: KeyEvent) {
  if event.key == " " and game.is_heating { event.prevent_default() }
  game.release(:key(event.key))
}

view Page() {
  <main class="dark" on.keydown={key_down(event)} on.keyup={key_up(event)}>
    <header>
      <hgroup>
        <h1>"The Ash Puller"</h1>
        <p>"A crystal that charges only as it warms or cools"</p>
      </hgroup>
      <LevelTabs/>
    </header>
    <tabs.Panel id="hearths" class="play">
      <Stage/>
      <Brief/>
      <Instruments/>
      <Scoreboard/>
      <HeatButton/>
    </tabs.Panel>
    if game.shows_results { <Results/> }
  </main>
}

view LevelTabs() {
  <tabs.Tabs
    id="hearths"
    aria-label="Hearths"
    items={Level.all}
    selected={game.level}
    on.select={if value != game.level { game.start(value) }}
  >
    view label(level) {
      stars = saved.earned.stars(level)
      "{level.number()}"
      <span class="stars" role="img" aria-label="{level.design().title}, {stars} of 3 stars">
        for star in 1..=3 { <Icon name={icons.star} class.earned={star <= stars}/> }
      </span>
    }
  </tabs.Tabs>
}

view Brief() {
  <section class="brief">
    <h2>"{game.level.number()}. {game.design.title}"</h2>
    <p>{game.design.hint}</p>
    <div class="row">
      <button class="small" on.click={game.start(game.level)}>
        <Icon name={icons.rotate_ccw}/>"Start over"
      </button>
      <button class="small" on.click={game.demonstrate()}><Icon name={icons.eye}/>"Show me"</button>
    </div>
  </section>
}

view HeatButton() {
  <HeatZone class="heat">
    <button
      id="heat"
      class.lit={game.is_heating}
      on.keydown.enter.prevent={if not event.repeat { game.press(:key(event.key)) }}
    >
      <Icon name={icons.flame}/>"Hold to heat"
    </button>
  </HeatZone>
}
