// The first screen: what the game is, how to fly, and the choice of route.
import ../art/colors { color_of }
import ../choice
import ../game
import ../input
import ../link
import ../my_route
import ../records
import ../rules/readouts
import ../rules/routes { Route, built_in }
import ./lemons { Lemons }
import ./share { Share }

pub view Menu() {
  // If the menu opens with Fly! disabled, Edit takes the focus in its place.
  var is_stranded = not choice.route.can_be_flown()

  // The layouts come last, where a short screen would hide them.
  task reveal_layout {
    run while choice.route.layout() is not none
    restart on choice.route.short_name()

    await next_draw()
    Window.scroll_into_view("route-{choice.route.short_name()}")
  }

  <section class="panel" aria-label="Menu">
    <hgroup>
      <h1><small>"The "</small>"Lemonade Lander"</h1>
      <p>"Fly a soda bottle to every coaster in the kitchen. Someone else can mop."</p>
    </hgroup>
    if link.is_refused {
      <p id="refusal" class="refusal" role="alert" on.mount={Window.scroll_into_view("refusal")}>
        "That link isn't a route."
      </p>
    }
    <HowToFly/>
    <div class="routes" role="group" aria-label="Route">
      for route in built_in key route.short_name() { <RouteButton route={route}/> }
      <div class="mine">
        <RouteButton route={:mine(my_route.layout)}/>
        <button
          class="edit"
          autofocus={@is_stranded}
          disabled={choice.route is :shared(_)}
          on.click={game.show_editor()}
        >
          "Edit"
        </button>
      </div>
      if link.route is some(route) { <RouteButton route={route}/> }
    </div>
    <div class="dock">
      <Share route={choice.route}/>
      <FlyButton autofocus/>
    </div>
  </section>
}

pub view FlyButton(...button) {
  can_fly = choice.route.can_be_flown()

  <div class="fly">
    if not can_fly {
      <p id="why-not">"There's nowhere to land. Add a second coaster to fly."</p>
    }
    <button
      class="go"
      disabled={not can_fly}
      aria-describedby={if not can_fly { "why-not" }}
      on.click={game.play(choice.route)}
      ...
    >
      "Fly!"
    </button>
  </div>
}

pub view HowToFly() {
  <ul class="how">
    <li>
      <span><kbd>"←"</kbd><kbd>"→"</kbd></span>
      <p><b>"Tilt"</b>" to steer, and "<b>"waggle"</b>" to build pressure."</p>
    </li>
    <li>
      <span>
        <kbd>
          if input.is_touch_screen { "Cap" } else { "Space" }
        </kbd>
      </span>
      <p><b>"Lift the cap."</b>" It spends both pressure and drink."</p>
    </li>
    <li>
      <span>
        if input.is_touch_screen { <kbd>"Mint"</kbd> } else { <kbd>"↓"</kbd><kbd>"S"</kbd> }
      </span>
      <p><b>"Drop the mint"</b>" for 1 bar, once."</p>
    </li>
    <li>
      <span><i class="coaster"></i></span>
      <p><b>"Rest upright"</b>" on a coaster to land and refill."</p>
    </li>
  </ul>
}

view RouteButton(route: Route) {
  <button
    id="route-{route.short_name()}"
    class="plain route"
    aria-label={route.title()}
    aria-pressed={route == choice.route}
    on.click={if route != choice.route { game.show_menu(route) }}
  >
    <b>{route.title()}</b>
    <span class="drinks">
      for coaster in route.coasters() key coaster.drink {
        <i style.background-color={color_of(coaster.drink)} title={coaster.drink.title}></i>
      }
    </span>
    <small>{route.summary()}</small>
    if records.all.best_for(route) is some(best) {
      <small class="best"><Lemons count={best.lemons}/>"Best {readouts.clock(best.ticks)}"</small>
    }
  </button>
}
