// What the crystal is, and how to play with it.
import widgets/dialog
import widgets/shortcuts
import ./keyboard { commands }
import ./dialogs

pub view Help() {
  <dialog.Dialog class="help" aria-labelledby="help-title" on.close={dialogs.close_help()}>
    <h2 id="help-title" tabindex="-1" autofocus>"How it works"</h2>
    <p>
      "Around 1700, Dutch traders found that a tourmaline from Ceylon drew ashes to itself when it "
      "lay in the embers. They called it " <i lang="nl">"aschentrekker"</i> ", the ash puller. "
      "The effect is pyroelectricity, and this is a simplified toy of it."
    </p>
    <ul>
      <li>
        <strong class="positive">"Warming charges it. "</strong>
        "The charge leaks away as the heat levels off, so holding on forever gets you nothing."
      </li>
      <li>
        <strong class="negative">"Cooling charges it the other way. "</strong>
        "It drops its load as it passes zero, and then pulls again. A short press cancels that pull."
      </li>
      <li>
        <strong>"A speck clings only while the pull exceeds its weight. "</strong>
        "On the arm's gauge, the gray mark holds any ash, and the gold mark any glitter."
      </li>
      <li>
        <strong>"Sort the ash and the glitter into their own dishes. "</strong>
        "What you drop slides back for another try. What lands in a dish stays there."
      </li>
      <li>
        <strong class="warm">"The arcs light up where you heated, "</strong>
        "one for each way that the arm swings. After “Show me”, a green guide shows where to press."
      </li>
      <li>
        <strong>"“Rake” starts over with the heaps moved: "</strong>
        "to the left, then to the right, then back. A raked round counts like any other."
      </li>
      <li>
        <strong>"“Go back” returns to the start of the previous swing, and pauses. "</strong>
        "The round is then practice, with no stars and no best, unless you go back to before your "
        "first press."
      </li>
      <li>
        <strong>"“Watch” replays the round that just ended, and “Watch best” your best. "</strong>
        "That's the one with most stars, then fewest swings, then fewest slips."
      </li>
    </ul>
    <shortcuts.Sheet commands={commands}/>
    <footer class="row">
      <button class="primary" on.click={dialogs.close_help()}>"Back to the hearth"</button>
    </footer>
  </dialog.Dialog>
}
