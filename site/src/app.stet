// The page: a canvas, with the menu, the editor or the results beside it or the gauges under it.
import browser
import icons { Icon }
import ./audio
import ./editing
import ./game
import ./input
import ./keyboard
import ./rules/coach
import ./rules/world { World }
import ./views/dashboard { Dashboard }
import ./views/editor { Editor }
import ./views/menu { Menu }
import ./views/pause { Pause }
import ./views/results { Results }
import ./views/thumbs { ThumbPad }
import ./views/tool_button { ToolButton }

// There's no way to the mint that skips the test for a pause or the menu.
claim never uses World.drop_mint except [game.drop_mint]

view Page() {
  live is_in_flight = game.screen is :playing | :paused
  live is_editing = game.screen == :editor

  <main
    class="light"
    class.with-panel={not @is_in_flight}
    class.editing={@is_editing}
    on.keydown={keyboard.press(event)}
    on.keyup={keyboard.release(event)}
  >
    <div
      class="stage"
      role="presentation"
      on.pointerup={if @is_editing { editing.aim_at(event) }}
      on.click={if @is_editing { editing.place() }}
    >
      <canvas
        id="kitchen"
        tabindex={if @is_editing { 0 } else { -1 }}
        role={if @is_editing { "application" } else { "img" }}
        aria-label="The kitchen"
        aria-describedby={if @is_editing { "editor-keys" }}
        on.keydown={if @is_editing { editing.press_in_kitchen(event) }}
        on.mount={await game.run(element)}
      ></canvas>
      if @is_in_flight { <Coach/> }
    </div>
    match game.screen {
      :menu => <Menu/>
      :editor => <Editor/>
      :results(score, is_record) => <Results score={score} is_record={is_record}/>
      :playing | :paused => <Bar/>
    }
    if @is_in_flight and input.is_touch_screen { <ThumbPad/> }
    if game.screen == :paused { <Pause/> }
  </main>
}

view Coach() {
  live advice = coach.advice(game.world, is_touch: input.is_touch_screen)

  <p class="coach" class.silent={@advice.is_empty()} role="status">{@advice}</p>
}

view Bar() {
  <div class="bar">
    <Dashboard flight={game.world.flight}/>
    <div class="tools">
      <ToolButton aria-label="Sound" aria-pressed={audio.is_on} on.press={audio.toggle()}>
        <Icon name={if audio.is_on { icons.volume_2 } else { icons.volume_x }}/>
      </ToolButton>
      <ToolButton aria-label="Pause" on.press={game.pause()}><Icon name={icons.pause}/></ToolButton>
    </div>
  </div>
}
