// The card that ends a round.
import icons { Icon }
import widgets/dialog
import ./dialogs
import ./game
import ./score { Score, Star, allowed_slips }

const reaction_time = 700ms

table verdict(stars: Int) -> Str {
  0    => "Too many in the wrong dish"
  1    => "The hearth is swept"
  2    => "Neatly done"
  else => "A master ash puller"
}

fn explain(star: Star, outcome: Score, par: Int) -> Text {
  match star {
    :sorted => "{outcome.sorted} of {outcome.total} in the right dish. It takes {outcome.needed()} to earn any star."
    :clean => "{outcome.dropped} dropped and {outcome.strays} in the wrong dish. Up to {allowed_slips} in all is clean."
    :swift => "{outcome.swings.with_noun("swing", "swings")}. Par is {par}."
  }
}

fn advice() -> Str {
  if game.attempt.is_practice {
    return "You went back, so this round earns no stars and no best."
  }

  if game.stars == 0 { return "Try “Show me” to see one way of doing it." }
  if game.level.next() is none { return "That was the last hearth. Thank you for sweeping." }
  ""
}

pub view Results() {
  var shown_at = Clock.monotonic()

  <dialog.AlertDialog class="results" aria-labelledby="verdict" on.close={dialogs.close_results()}>
    // The focus starts here, so that one pulse too many on Space doesn't press a button.
    <h2 id="verdict" tabindex="-1" autofocus>
      if game.attempt.is_practice { "Practice" } else { {verdict(game.stars)} }
    </h2>
    <div class="details">
      if game.is_new_best { <p class="new-best">"New best"</p> }
      <ul>
        for star in Star.all {
          is_earned = not game.attempt.is_practice and game.score.earns(star, game.design.par)
          <li class.earned={is_earned}>
            <Icon name={icons.star}/>
            <strong>{star.label}</strong>
            <span class="sr-only">
              if is_earned { "Earned." } else { "Not earned." }
            </span>
            <small>{explain(star, game.score, game.design.par)}</small>
          </li>
        }
      </ul>
      <p>{advice()}</p>
    </div>
    <footer class="row">
      <Choice shown_at={@shown_at} on.choose={game.replay(game.attempt.recording, game.shown_rake)}>
        "Watch"
      </Choice>
      <Choice shown_at={@shown_at} on.choose={game.start_over()}>"Try again"</Choice>
      if game.stars > 0 and game.level.next() is some(next) {
        <Choice class="primary" shown_at={@shown_at} on.choose={game.change_level(next)}>
          "Next hearth"
        </Choice>
      }
    </footer>
  </dialog.AlertDialog>
}

// What a button has seen, since its last click, of a press beginning on it.
type PressStart = unseen | too_early | in_time

// The card comes up by itself, perhaps while the player is still heating. So its buttons take only
// a press that began on them, once the player could have seen the card.
view Choice(shown_at: MonotonicTime, on.choose, children: view(), ...button) {
  var press_start = PressStart.unseen

  fn is_ready() -> Bool { Clock.monotonic() - shown_at >= reaction_time }

  fn begin_press() {
    @press_start = if is_ready() { :in_time } else { :too_early }
  }

  fn is_meant(click: PointerEvent) -> Bool {
    match replace(edit @press_start, :unseen) {
      :in_time => true
      :too_early => false

      // From a finger, the press began before the card came up. From a screen reader, whose
      // click_count is 0, there was none.
      :unseen => click.click_count == 0 and is_ready()
    }
  }

  <button
    ...
    on.pointerdown={begin_press()}
    on.keydown={
      if event.key is not " " | "Enter" { return }
      if event.repeat { event.prevent_default() } else { begin_press() }
    }
    // A press that's ignored hands the focus back, or the next pulse on Space would land here.
    on.click={if is_meant(event) { on.choose() } else { Window.focus("verdict") }}
  >
    children()
  </button>
}
