import browser
import ./game

view Page() {
  <main>
    <canvas role="img" aria-label="The kitchen" on.mount={await game.run(element)}></canvas>
  </main>
}
