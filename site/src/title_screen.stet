// The first screen, where a night is chosen.
import ./flock_record { RecordButton }
import ./flock_words
import ./game { Pace }
import ./help
import ./keeping
import ./nights { Night }
import ./screens
import ./stage { Stage }
import ./stars { Stars }
import ./summer

pub view TitleScreen() {
  task demonstrate {
    while not game.shed.is_dawn() {
      await sleep(Pace.steady.minute)
      game.demonstrate_a_minute()
    }
  }

  <div class="title">
    <div class="picture" inert><Stage/></div>
    <div class="menu">
      <h1>"Whose Lamb Is This"</h1>
      <p>
        "A ewe knows her lambs by smell, and nudges the rest away. Tonight some will have more lambs "
        "than milk, and some will have milk to spare. You have three pens, a few bottles, and until dawn."
      </p>
      <ul>
        for night in Night.all { <li><NightButton night={night}/></li> }
        <li><FlockButton/></li>
      </ul>
      <div class="row">
        <button class="link" on.click={help.open()}>"How to play"</button>
        if keeping.flock is some(flock) and not flock.years.is_empty() {
          <RecordButton flock={flock} class="link"/>
        }
        if keeping.flock is not none or keeping.is_unreadable {
          <button class="link" on.click={screens.start_flock()}>"Start a new flock"</button>
        }
      </div>
    </div>
  </div>
}

view NightButton(night: Night) {
  live best = screens.best(night)

  <button
    class="plain"
    class.first={night == :quiet and @best is none}
    aria-label={night.title}
    on.click={screens.play(night)}
  >
    <span>
      <b>{night.title}</b>
      <small>
        "{night.ewe_count()} ewes, {night.lamb_count()} lambs. "
        if @best is some(thriving) {
          "Your best: {thriving} thrived."
        } else if night == :quiet {
          "Start here."
        }
      </small>
    </span>
    <Stars count={summer.stars(@best else 0, night.lamb_count())}/>
  </button>
}

view FlockButton() {
  <button
    class="plain"
    aria-label="Your flock"
    aria-describedby="flock-progress"
    on.click={screens.visit_flock()}
  >
    <span>
      <b>"Your flock"</b>
      <small id="flock-progress">
        if keeping.flock is some(flock) {
          {flock_words.progress(flock)}
        } else if keeping.is_unreadable {
          "Your saved flock can't be read. Start a new one?"
        } else {
          "Five years with ewes of your own."
        }
        if keeping.best is some(total) { " Your best: {total}." }
      </small>
    </span>
  </button>
}
