// The link that the page was opened by.
import router
import ./game
import ./rules/routes { Route }

// A link has its route after the `#`, which a browser never sends to the server.
pub live route = Route.linked(router.fragment())
pub var is_refused = false

// A link that's pasted into a tab that has the game already doesn't load the page again.
task open_link {
  restart on router.fragment()

  game.show_menu(@route else :breakfast)
  @is_refused = @route is none and not router.fragment().is_empty()

  // A refusal is old news once the player has left the menu.
  await until game.screen != :menu
  @is_refused = false
}
