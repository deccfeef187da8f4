import browser
import ./game
import ./input
import ./rules/coach
import ./views/dashboard { Dashboard }

view Page() {
  live advice = coach.advice(game.world.flight, game.world.is_cap_open)

  <main class="light" on.keydown={input.press_key(event)} on.keyup={input.release(event.code)}>
    <div class="stage">
      <canvas role="img" aria-label="The kitchen" on.mount={await game.run(element)}></canvas>
      <p class="coach" class.silent={@advice.is_empty()} role="status">{@advice}</p>
    </div>
    <div class="bar"><Dashboard flight={game.world.flight}/></div>
  </main>
}
