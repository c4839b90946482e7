import icons { Icon }
import widgets/tabs
import ./clock  // Nothing calls the clock, whose task starts with the page.
import ./dialogs
import ./game
import ./help { Help }
import ./instruments { Instruments }
import ./keyboard { key_down, key_up }
import ./levels { Level }
import ./results { Results }
import ./saved
import ./scoreboard { Scoreboard }
import ./sound
import ./stage { HeatZone, Stage }

view Page() {
  <main
    class="dark"
    on.keydown={key_down(event)}
    on.keyup={key_up(event)}
    // A browser allows sound when a finger lifts, and not when it lands.
    on.pointerdown={if not event.touch { sound.wake() }}
    on.pointerup={sound.wake()}
  >
    <header>
      <hgroup>
        <h1>"The Ash Puller"</h1>
        <p>"A crystal that charges only as it warms or cools"</p>
      </hgroup>
      <LevelTabs/>
      <Tools/>
    </header>
    <tabs.Panel id="hearths" class="play">
      <Stage/>
      <Brief/>
      <Instruments/>
      <Scoreboard/>
      <HeatButton/>
    </tabs.Panel>
    if dialogs.shows_results { <Results/> }
    if dialogs.shows_help { <Help/> }
  </main>
}

view LevelTabs() {
  <tabs.Tabs
    id="hearths"
    aria-label="Hearths"
    items={Level.all}
    selected={game.level}
    on.select={if value != game.level { game.change_level(value) }}
  >
    view label(level) {
      stars = saved.earned.stars(level)
      "{level.number()}"
      <span class="stars" role="img" aria-label="{level.design().title}, {stars} of 3 stars">
        for star in 1..=3 { <Icon name={icons.star} class.earned={star <= stars}/> }
      </span>
    }
  </tabs.Tabs>
}

view Tools() {
  <div class="tools">
    <button
      class="ghost icon"
      aria-label={if saved.is_muted { "Turn sound on" } else { "Turn sound off" }}
      on.click={sound.toggle()}
    >
      <Icon name={if saved.is_muted { icons.volume_x } else { icons.volume_2 }}/>
    </button>
    <button class="ghost icon" aria-label="How it works" on.click={dialogs.open_help()}>
      <Icon name={icons.circle_question_mark}/>
    </button>
  </div>
}

view Brief() {
  <section class="brief">
    <h2>"{game.level.number()}. {game.design.title}"</h2>
    <p>{game.design.hint}</p>
    if game.best_round is some(best) {
      <div class="row best">
        <strong>
          "Best: {best.swings.with_noun("swing", "swings")}, {best.slips.with_noun("slip", "slips")}"
        </strong>
        <button class="small" on.click={game.replay(best.recording, best.rake)}>
          <Icon name={icons.trophy}/>"Watch best"
        </button>
      </div>
    }
    <div class="controls">
      <button class="small" on.click={game.start_over()}>
        <Icon name={icons.rotate_ccw}/>"Start over"
      </button>
      <button class="small" on.click={game.rake_heaps()}>
        <Icon name={icons.move_horizontal}/>"Rake"
      </button>
      // With `disabled`, it would lose the focus once there's no further to go.
      <button
        class="small"
        aria-disabled={not game.attempt.can_go_back()}
        on.click={game.go_back()}
      >
        <Icon name={icons.rewind}/>"Go back"
      </button>
      <button class="small" on.click={game.demonstrate()}><Icon name={icons.eye}/>"Show me"</button>
      <button class="small" on.click={game.toggle_pause()}>
        if game.is_paused {
          <Icon name={icons.play}/>"Resume"
        } else {
          <Icon name={icons.pause}/>"Pause"
        }
      </button>
    </div>
  </section>
}

view HeatButton() {
  <HeatZone class="heat">
    <button
      id="heat"
      class.lit={game.is_heating}
      on.keydown.enter.prevent={if not event.repeat { game.press(:key(event.key)) }}
    >
      <Icon name={icons.flame}/>"Hold to heat"
    </button>
  </HeatZone>
}
