// Where the specks are, and how the round is going.
import ./game
import ./score { allowed_slips }

pub view Scoreboard() {
  live tally = game.round.world.tally()

  <section class="scoreboard" aria-label="The specks">
    <dl class="figures places">
      <div><dt>"Hearth"</dt><dd>"{@tally.hearth}"</dd></div>
      <div><dt>"Air"</dt><dd>"{@tally.air}"</dd></div>
      <div><dt>"Crystal"</dt><dd>"{@tally.crystal}"</dd></div>
      <div><dt>"Dishes"</dt><dd>"{@tally.dishes}"</dd></div>
    </dl>
    <dl class="figures score">
      <div>
        <dt>"Sorted"</dt><dd>"{game.score.sorted}" <small>" / {game.score.total}"</small></dd>
      </div>
      <div class.over={game.score.strays > 0 and game.score.slips() > allowed_slips}>
        <dt>"Wrong dish"</dt><dd>"{game.score.strays}"</dd>
      </div>
      <div class.over={game.score.dropped > 0 and game.score.slips() > allowed_slips}>
        <dt>"Dropped"</dt><dd>"{game.score.dropped}"</dd>
      </div>
      <div class.over={game.score.swings > game.design.par}>
        <dt>"Swings"</dt><dd>"{game.score.swings}" <small>" / par {game.design.par}"</small></dd>
      </div>
    </dl>
  </section>
}
