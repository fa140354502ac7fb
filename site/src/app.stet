import widgets/toasts
import ./cards { EweCard, LambCard }
import ./game { Pace }
import ./hand
import ./scent_map { ScentMap }
import ./stage { Stage }
import ./words

view Page() {
  <main class="night dark" on.keydown.escape={hand.escape()}>
    <header>
      <h1>"Whose Lamb Is This"</h1>
      <p class="clock">{words.clock(game.shed, game.shed.minute)}</p>
      <div class="segmented" role="group" aria-label="Pace">
        for pace in Pace.all {
          <button aria-pressed={game.pace == pace} on.click={game.set_pace(pace)}>
            {pace.label}
          </button>
        }
      </div>
    </header>
    <div class="stage"><Stage/></div>
    <aside class.open={hand.picked is not none}>
      <ScentMap
        shed={game.shed}
        focus={if hand.piece is some(:lamb(_)) { hand.piece } else { hand.picked }}
      />
      match hand.picked {
        some(:lamb(id)) => <LambCard shed={game.shed} id={id}/>
        some(:ewe(id)) => <EweCard shed={game.shed} id={id}/>
        else => <p class="muted">"Pick a ewe or a lamb to see its record."</p>
      }
    </aside>
    <toasts.ToastList/>
  </main>
}
