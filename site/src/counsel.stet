// The old shepherd's line of advice, and the diary of the night.
import ./game
import ./news
import ./shed { Event, Shed }
import ./words

const diary_lines = 9

pub view Counsel() {
  <footer>
    <label>
      <input
        type="checkbox"
        role="switch"
        checked={game.wants_advice}
        on.change={game.set_advice(checked)}
      />
      "Advice"
    </label>
    <p id="advice" aria-live="polite">
      if not game.wants_advice {
        <span class="muted">
          "The old shepherd is dozing by the door. Wake her if you're stuck."
        </span>
      } else if game.tip is some(tip) {
        <strong>{news.tip(game.shed, tip)}</strong>
      } else {
        {news.lull(game.shed)}
      }
    </p>
  </footer>
}

pub view Diary(shed: Shed) {
  live newest = List.filled_by(min(shed.diary.size, diary_lines), i => shed.diary.size - 1 - i)

  <section class="diary">
    <h2>"Tonight"</h2>
    if @newest.is_empty() { <p class="muted">"All quiet so far."</p> }
    <ol>
      for at in @newest {
        entry = shed.diary.get(at) else continue
        <li class={tone(entry.event)}>
          <time>{words.clock(shed, entry.minute)}</time>" "
          <span>{news.entry(shed, entry.event)}</span>
        </li>
      }
    </ol>
  </section>
}

table tone(event: Event) -> Literal {
  :adopted(_, _)               => "good"
  :refused(_, _) or :hungry(_) => "bad"
  else                         => "ordinary"
}
