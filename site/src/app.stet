// The page: a canvas, with the menu, the editor or the results beside it or the gauges under it.
import browser
import icons { Icon }
import ./audio
import ./editing
import ./frames
import ./game
import ./input
import ./keyboard
import ./rules/coach
import ./rules/flight { Flight }
import ./rules/world { World }
import ./views/dashboard { Dashboard }
import ./views/editor { Editor }
import ./views/menu { Menu }
import ./views/pause { Pause }
import ./views/results { Results }
import ./views/thumbs { ThumbPad }
import ./views/tool_button { ToolButton }

// There's no way to the mint that skips the test for a pause or the menu.
claim never uses World.drop_mint except [game.drop_mint]

view Page() {
  live is_in_flight = game.screen is :playing | :paused
  live is_editing = game.screen == :editor

  <main
    class="light"
    class.with-panel={not @is_in_flight}
    class.editing={@is_editing}
    on.keydown={keyboard.press(event)}
    on.keyup={keyboard.release(event)}
  >
    <div
      class="stage"
      role="presentation"
      on.pointerup={if @is_editing { editing.aim_at(event) }}
      on.click={if @is_editing { editing.place() }}
    >
      <canvas
        id="kitchen"
        tabindex={if @is_editing { 0 } else { -1 }}
        role={if @is_editing { "application" } else { "img" }}
        aria-label="The kitchen"
        aria-describedby={if @is_editing { "editor-keys" }}
        on.keydown={if @is_editing { editing.press_in_kitchen(event) }}
        on.mount={await frames.run(element)}
      ></canvas>
      if @is_in_flight and game.world is some(world) { <Coach world={world}/> }
    </div>
    match game.screen {
      :menu => <Menu/>
      :editor => <Editor/>
      :results(score, is_record) => if game.world is some(world) {
        <Results world={world} score={score} is_record={is_record}/>
      }
      :playing | :paused => if game.world is some(world) { <Cockpit flight={world.flight}/> }
    }
  </main>
}

view Coach(world: World) {
  live advice = coach.advice(world, is_touch: input.is_touch_screen)

  <p class="coach" class.silent={@advice.is_empty()} role="status">{@advice}</p>
}

view Cockpit(flight: Flight) {
  <div class="bar">
    <Dashboard flight={flight}/>
    <div class="tools">
      <ToolButton aria-label="Sound" aria-pressed={audio.is_on} on.press={audio.toggle()}>
        <Icon name={if audio.is_on { icons.volume_2 } else { icons.volume_x }}/>
      </ToolButton>
      <ToolButton aria-label="Pause" on.press={game.pause()}><Icon name={icons.pause}/></ToolButton>
    </div>
  </div>
  if input.is_touch_screen { <ThumbPad has_mint={flight.has_mint}/> }
  if game.screen == :paused { <Pause route={flight.route}/> }
}
