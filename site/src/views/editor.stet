// The panel for laying out My route.
import icons { Icon }
import ../art/colors { color_of }
import ../choice
import ../editing
import ../game
import ../input
import ../my_route
import ../rules/air { Draft }
import ../rules/drinks { Drink }
import ./menu { FlyButton }

pub view Editor() {
  advice = "Choose a drink, then click or tap a green strip."

  <section class="panel" aria-label="Editor">
    <div class="heading">
      <hgroup><h1>"My route"</h1><p class="par">{choice.route.summary()}</p></hgroup>
      <div class="choices"><button on.click={game.show_menu(choice.route)}>"Done"</button></div>
    </div>
    <p class="notice" role="status">
      {if editing.notice.is_empty() { advice } else { editing.notice }}
    </p>
    <div class="drink-list" role="group" aria-label="Drink">
      for drink in Drink.all { <DrinkButtons drink={drink}/> }
    </div>
    <div class="switches">
      <DraftSwitch draft={:steam} name="Steam"/>
      <DraftSwitch draft={:breeze} name="Breeze"/>
    </div>
    if not input.is_touch_screen {
      <p id="editor-keys" class="keys">
        "By keys: the arrows aim, finely with Shift, and Enter places."
      </p>
    }
    <div class="dock"><FlyButton/></div>
  </section>
}

view DrinkButtons(drink: Drink) {
  spot = my_route.layout.spot_of(drink)

  // The Remove button goes once it's been pressed, so the focus moves to the one beside it.
  fn remove() {
    editing.remove(drink)
    Window.focus("drink-{drink.name}")
  }

  <div class="drink">
    <button
      id="drink-{drink.name}"
      class="plain"
      aria-label={drink.title}
      aria-describedby="spot-{drink.name}"
      aria-pressed={drink == editing.drink}
      autofocus={drink == editing.drink}
      on.click={editing.choose(drink)}
    >
      <i style.background-color={color_of(drink)}></i>
      <b>{drink.title}</b>
      <small id="spot-{drink.name}">
        if spot is some(it) { "({it.x}, {it.y})" } else { "No coaster" }
      </small>
    </button>
    if spot is not none and drink != :lemonade {
      <button class="plain remove" aria-label="Remove {drink.title}" on.click={remove()}>
        <Icon name={icons.x}/>
      </button>
    }
  </div>
}

view DraftSwitch(draft: Draft, name: Str) {
  <label>
    <input
      type="checkbox"
      role="switch"
      checked={my_route.layout.air.has(draft)}
      on.change={my_route.switch(draft, checked)}
    />
    {name}
  </label>
}
