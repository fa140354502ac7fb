import widgets/toasts
import ./game { Pace }
import ./hand
import ./stage { Stage }
import ./words

view Page() {
  <main class="night dark" on.keydown.escape={hand.cancel()}>
    <header>
      <h1>"Whose Lamb Is This"</h1>
      <p class="clock">{words.clock(game.shed, game.shed.minute)}</p>
      <div class="segmented" role="group" aria-label="Pace">
        for pace in Pace.all {
          <button aria-pressed={game.pace == pace} on.click={game.set_pace(pace)}>
            {pace.label}
          </button>
        }
      </div>
    </header>
    <div class="stage"><Stage/></div>
    <toasts.ToastList/>
  </main>
}
