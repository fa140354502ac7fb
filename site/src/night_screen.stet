// The screen on which a night is played.
import icons { Icon }
import widgets/dialog
import ./cards { EweCard, LambCard }
import ./counsel { Counsel, Diary }
import ./flock_words
import ./game { Pace }
import ./hand
import ./help
import ./lamb { Place }
import ./scent_map { ScentMap }
import ./screens
import ./stage { Stage }
import ./words

action leave() {
  skip if running

  detail = match screens.flock_dawn {
    some(:counted(_)) => "This year is settled, and you'll come back to its summer."
    none if game.shed.is_own_flock => "This night will begin again when you come back."
    else => "This night will be lost."
  }

  if await dialog.confirm("Leave the shed?", detail: detail, accept: "Leave", decline: "Stay") {
    screens.show_title()
  }
}

pub view NightScreen() {
  var is_reading_diary = false
  live is_interrupted = leave.running or help.is_open or @is_reading_diary

  task keep_time {
    run while game.pace != :paused and not game.shed.is_dawn() and not @is_interrupted
    restart on game.pace

    loop {
      await sleep(game.pace.minute)
      game.pass_a_minute()
    }
  }

  <div class="night">
    <TopBar/>
    <div class="stage">
      // An upright screen has no side panel, so its diary hangs on the shed's wall.
      if hand.floor.is_tall {
        <button class="small" on.click={@is_reading_diary = true}>
          <Icon name={icons.book_open}/>
          "Diary"
        </button>
      }
      <Stage/>
      if game.shed.is_dawn() { <Dawn/> }
    </div>
    <Counsel/>
    <SidePanel/>
    if @is_reading_diary { <DiarySheet on.close={@is_reading_diary = false}/> }
  </div>
}

view DiarySheet(on.close) {
  <dialog.Sheet side={:bottom} class="diary-sheet" aria-label="Diary" on.close={on.close()}>
    <button class="ghost icon small" aria-label="Close the diary" on.click={on.close()}>
      <Icon name={icons.x}/>
    </button>
    <Diary shed={game.shed}/>
  </dialog.Sheet>
}

view Dawn() {
  <div class="dawn">
    <h2>"Dawn"</h2>
    if screens.flock_dawn is some(:refused(refusal)) {
      <p role="alert">{flock_words.refusal(refusal)}</p>
      <button class="primary" autofocus on.click={screens.show_title()}>"Back to the title"</button>
    } else {
      <p>"The hurdles come down, and the bedding wears off. Now it's up to the ewes."</p>
      <button class="primary" autofocus on.click={screens.show_summer()}>
        "See them in summer"
      </button>
    }
  </div>
}

view TopBar() {
  <header>
    <button class="ghost icon" aria-label="Leave the shed" on.click={leave()}>
      <Icon name={icons.arrow_left}/>
    </button>
    <h1>{game.deal.title()}</h1>
    <p class="clock">{words.clock(game.shed, game.shed.minute)}</p>
    <progress
      aria-label="How far through the night"
      max={game.shed.dawn}
      value={game.shed.minute}
    ></progress>
    <p class="born">"{game.shed.lambs.size} of {game.shed.births.size} born"</p>
    <div class="segmented" role="group" aria-label="Pace">
      for pace in Pace.all {
        <button
          aria-label={pace.label}
          aria-pressed={game.pace == pace}
          on.click={game.set_pace(pace)}
        >
          <Icon name={pace_icon(pace)}/>
          <span>{pace.label}</span>
        </button>
      }
    </div>
    <button class="ghost icon" aria-label="How to play" on.click={help.open()}>
      <Icon name={icons.circle_question_mark}/>
    </button>
  </header>
}

fn pace_icon(pace: Pace) -> icons.Drawing {
  match pace {
    :paused => icons.pause
    :steady => icons.play
    :hurried => icons.fast_forward
  }
}

view SidePanel() {
  live focus = if hand.piece is some(:lamb(_)) { hand.piece } else { hand.picked }
  live place: Place? = match hand.picked {
    some(:lamb(id)) => game.shed.lambs.get(id)?.place
    some(:ewe(id)) => some(:beside(id))
    else => none
  }

  live cover = @place.map(place => hand.floor.cover_clear_of(hand.floor.bay_of(game.shed, place)))

  <aside
    id="panel"
    class.open={hand.picked is not none and hand.piece is none and not game.shed.is_dawn()}
    class.at-top={@cover?.is_at_top == true}
    style.--share={@cover?.share}
  >
    if not hand.floor.is_tall { <ScentMap shed={game.shed} focus={@focus}/> }
    match hand.picked {
      some(:lamb(id)) => <LambCard shed={game.shed} id={id}/>
      some(:ewe(id)) => <EweCard shed={game.shed} id={id}/>
      else => <Diary shed={game.shed}/>
    }
  </aside>
}
