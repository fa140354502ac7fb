// The screen on which a night is played.
import icons { Icon }
import ./cards { EweCard, LambCard }
import ./counsel { Counsel, Diary }
import ./game { Pace }
import ./hand
import ./scent_map { ScentMap }
import ./stage { Stage }
import ./words

pub view NightScreen() {
  <div class="night">
    <TopBar/>
    <div class="stage">
      <Stage/>
      if game.shed.is_dawn() { <Dawn/> }
    </div>
    <Counsel/>
    <SidePanel/>
  </div>
}

view Dawn() {
  <div class="dawn">
    <h2>"Dawn"</h2>
    <p>"The hurdles come down, and the bedding wears off. Now it's up to the ewes."</p>
    <button class="primary" autofocus on.click={game.see_summer()}>"See them in summer"</button>
  </div>
}

view TopBar() {
  <header>
    <h1>{game.night.title}</h1>
    <p class="clock">{words.clock(game.shed, game.shed.minute)}</p>
    <progress
      aria-label="How far through the night"
      max={game.shed.dawn}
      value={game.shed.minute}
    ></progress>
    <p class="born">"{game.shed.lambs.size} of {game.shed.births.size} born"</p>
    <div class="segmented" role="group" aria-label="Pace">
      for pace in Pace.all {
        <button
          aria-label={pace.label}
          aria-pressed={game.pace == pace}
          on.click={game.set_pace(pace)}
        >
          <Icon name={pace_icon(pace)}/>
          <span>{pace.label}</span>
        </button>
      }
    </div>
  </header>
}

fn pace_icon(pace: Pace) -> icons.Drawing {
  match pace {
    :paused => icons.pause
    :steady => icons.play
    :hurried => icons.fast_forward
  }
}

view SidePanel() {
  live focus = if hand.piece is some(:lamb(_)) { hand.piece } else { hand.picked }

  <aside class.open={hand.picked is not none and hand.piece is none and not game.shed.is_dawn()}>
    <ScentMap shed={game.shed} focus={@focus}/>
    match hand.picked {
      some(:lamb(id)) => <LambCard shed={game.shed} id={id}/>
      some(:ewe(id)) => <EweCard shed={game.shed} id={id}/>
      else => <Diary shed={game.shed}/>
    }
  </aside>
}
