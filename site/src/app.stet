import browser
import ./game
import ./input
import ./views/dashboard { Dashboard }

view Page() {
  <main class="light" on.keydown={input.press_key(event)} on.keyup={input.release(event.code)}>
    <div class="stage">
      <canvas role="img" aria-label="The kitchen" on.mount={await game.run(element)}></canvas>
    </div>
    <div class="bar"><Dashboard flight={game.world.flight}/></div>
  </main>
}
