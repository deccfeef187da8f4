// What's shown beside the painted kitchen, once the last coaster has been reached.
import ../game
import ../painting
import ../rules/readouts
import ../rules/scores { Score }
import ../rules/world { World }
import ./lemons { Lemon }
import ./share { Share }

// How long a player may go on flying before they see that the flight is over.
const reaction_time = 1s

pub view Results(world: World, score: Score, is_record: Bool) {
  // The buttons appear where the touch buttons were, and most of them wipe the painted kitchen.
  var is_unnoticed = true

  task wait_for_player {
    await sleep(reaction_time)
    @is_unnoticed = false
  }

  spills = if score.is_clean() { "No spills" } else { score.spills.with_noun("spill", "spills") }
  par =
    "{if score.is_under_par() { "Under" } else { "Not under" }} {score.route.par_seconds()} seconds"

  // The heading takes the focus, so that a last stab at Space doesn't press a button.
  <section class="panel arriving" class.unnoticed={@is_unnoticed} aria-label="Results">
    <hgroup>
      <h1 tabindex="-1" autofocus>"{score.route.title()} is served!"</h1>
      <p>
        "You left "<b>{readouts.milliliters(world.spray.stuck)}</b>" of soda on the kitchen."
      </p>
    </hgroup>
    <p class="time">
      <b>{readouts.clock(score.ticks)}</b>
      if is_record { <mark>"New best"</mark> }
    </p>
    <ul>
      <li><Lemon is_earned={true}/>"Every coaster"</li>
      <li><Lemon is_earned={score.is_clean()}/>{spills}</li>
      <li><Lemon is_earned={score.is_under_par()}/>{par}</li>
    </ul>
    if score.route.next() is some(route) {
      <button class="go" on.click={game.play(route)}>"Next: {route.title()}"</button>
    }
    <Share route={score.route}/>
    <div class="choices">
      <button on.click={game.play(score.route)}>"Again"</button>
      <button on.click={painting.save(world)}>"Save picture"</button>
      <button on.click={game.show_menu(score.route)}>"Menu"</button>
    </div>
  </section>
}
