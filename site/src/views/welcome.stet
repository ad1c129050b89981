// Introduces the town that's the player's own.
import ../navigation
import ../rules/old_town { old_town }
import ../rules/town { Town }
import ../sweeping

pub view Welcome() {
  fn clear() {
    sweeping.offer_to_start_over(Town(), "Clear your town away?", "Clear")
  }

  fn rebuild() {
    question = "Replace your town with the old town?"
    sweeping.offer_to_start_over(Town.ready_made(old_town()), question, "Rebuild")
  }

  <section class="letter">
    <h2>"If it looks joined, it is."</h2>
    <p>
      "In this town, appearances settle every question of engineering. Ends that meet on the screen "
      "are joined, however far apart they’re supposed to be."
    </p>
    <p>
      "So stairs climb forever, streams feed themselves, and it’s downhill both ways. Just don’t step aside."
    </p>
    <p class="muted">"Choose a piece below, and click one of the white dots to build there."</p>
    <button class="primary" on.click={navigation.select(:requests)}>"Take a request"</button>
    <div class="row">
      <button class="small" on.click={clear()}>"Clear the town"</button>
      <button class="small" on.click={rebuild()}>"Rebuild the old town"</button>
    </div>
  </section>
}
