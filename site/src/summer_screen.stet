// The screen that shows how the night turned out.
import ./ewe { Ewe }
import ./flock_book { LambSummer }
import ./flock_book_table { FlockBookTable }
import ./flock_record { RecordButton }
import ./flock_words
import ./game
import ./meadow { Hills, Meadow }
import ./nights { Night }
import ./own_flock { Flock }
import ./screens
import ./stars { Stars }
import ./summer

pub view SummerScreen() {
  :single(night, _) = game.deal else return

  <Summer
    when="The following July"
    ewes={game.shed.ewes}
    lambs={flock_book.lamb_summers(game.shed)}
  >
    if Night.all.get(Int(night) + 1) is some(next) {
      <button class="primary" on.click={screens.play(next)}>"Next: {next.title}"</button>
    } else {
      <button class="primary" on.click={screens.play(night)}>"Play a new flock"</button>
    }
    <button on.click={screens.play_again()}>"Try this flock again"</button>
    <button on.click={screens.show_title()}>"Choose a night"</button>
  </Summer>
}

pub view FlockSummerScreen(flock: Flock) {
  settled = flock.summer() else return
  ending = if flock.is_finished() { ". {flock_words.progress(flock)}" } else { "" }

  <Summer
    when="July, year {flock.year()}{ending}"
    ewes={settled.ewes_at_grass()}
    lambs={settled.lambs}
  >
    if flock.is_finished() {
      <RecordButton flock={flock} class="primary"/>
    } else {
      <button class="primary" on.click={screens.show_autumn(flock)}>"On to autumn"</button>
    }
    <button on.click={screens.show_title()}>"Back to the title"</button>
  </Summer>
}

// Its children are the buttons.
view Summer(when: Str, ewes: List<Ewe>, lambs: List<LambSummer>, children: view()) {
  live grown = lambs.map(lamb => lamb.grown)
  live thriving = summer.thriving_count(@grown)

  <div class="summer">
    <header>
      <p class="when">{when}</p>
      <h1 tabindex="-1" autofocus>"{@thriving} of {@grown.size} lambs thrived"</h1>
      <Stars count={summer.stars(@thriving, @grown.size)}/>
      <p id="summary">{flock_book.summary(@grown)}</p>
      <div class="row">children()</div>
    </header>
    <Hills/>
    <Meadow ewes={ewes} lambs={lambs}/>
    <section class="book">
      <h2>"The flock book"</h2>
      <p class="muted">
        "A lamb has its birth mother's face, and the smell of whoever fed it. A ♥ in the meadow marks a foster lamb."
      </p>
      <FlockBookTable lines={flock_book.lines(ewes, lambs)}/>
    </section>
  </div>
}
