// The screen on which lambs are kept and ewes are sold.
import icons { Icon }
import widgets/toasts
import ./animals { EweFigure, LambFigure }
import ./descriptions
import ./flock_record { RecordButton }
import ./flock_words
import ./lamb { LambId }
import ./own_flock { Flock, Refusal, last_year }
import ./screens
import ./spring { Member, fewest_ewes, most_ewes }
import ./year { Choice, Year }

pub view AutumnScreen(flock: Flock) {
  var choice = Choice {}

  settled = flock.summer() else return

  <div class="autumn">
    <header>
      <h1 tabindex="-1" autofocus>"Autumn, year {flock.year()} of {last_year}"</h1>
      <p>
        "Keep up to two lambs and sell any ewes, so long as the flock ends with {fewest_ewes} to "
        "{most_ewes}. Nothing counts until you confirm."
      </p>
      <div class="row">
        <RecordButton flock={flock}/>
        <button on.click={screens.show_title()}>"Back to the title"</button>
      </div>
    </header>
    <Ewes settled={settled} choice={edit @choice}/>
    <Lambs settled={settled} choice={edit @choice}/>
    <Tally flock={flock} settled={settled} choice={@choice}/>
  </div>
}

view Ewes(settled: Year, edit choice: Choice) {
  <section id="ewes">
    <h2>"Your ewes"</h2>
    <ul>
      for id in 0..settled.ewes.size {
        ewe = settled.wintered(id)
        <Portrait
          ewe={ewe}
          note={flock_words.milk_change(settled, id)}
          verb="Sell"
          is_chosen={@choice.sold.has(id)}
          on.toggle={@choice.sold = toggled(@choice.sold, id)}
        >
          <EweFigure
            face={ewe.face}
            scent={settled.scents[id]}
            pose={:standing}
            fullness={F64(ewe.milk) / 3.0}
          />
        </Portrait>
      }
    </ul>
  </section>
}

view Lambs(settled: Year, edit choice: Choice) {
  fn toggle(id: LambId) {
    tried = Choice { ..@choice, kept: toggled(@choice.kept, id) }
    if settled.objection(tried) == :too_many_kept {
      toasts.show(flock_words.objection(settled, tried, :too_many_kept))
    } else {
      @choice = tried
    }
  }

  <section id="lambs">
    <h2>"Lambs that you could keep"</h2>
    <p>
      if settled.thriving().is_empty() {
        "None thrived this year."
      } else {
        "Each has her birth mother's face and litter, and the temper and this year's milk of the ewe "
        "who raised her."
      }
    </p>
    <ul>
      for id in settled.thriving() {
        ewe = settled.grown_up(id)
        raiser = settled.lambs[id].grown.raised_by else continue
        <Portrait ewe={ewe} verb="Keep" is_chosen={@choice.kept.has(id)} on.toggle={toggle(id)}>
          <g transform="scale(1.9)">
            <LambFigure face={ewe.face} scent={settled.scents[raiser]} pose={:standing}/>
          </g>
        </Portrait>
      }
    </ul>
    if flock_words.poorly(settled) is some(sentence) { <p id="poorly">{sentence}</p> }
  </section>
}

fn toggled(ids: [Size], id: Size) -> List<Size> {
  if ids.has(id) { ids.filter(other => other != id) } else { ids + [id] }
}

// A ewe as she would be next spring. Its children are her picture.
view Portrait(
  ewe: Member,
  verb: Str,
  is_chosen: Bool,
  on.toggle,
  children: view(),
  note: Str = "",
) {
  // A press anywhere on it counts, and one on the button bubbles up.
  <li class.chosen={is_chosen} on.click={on.toggle()}>
    <svg viewBox="-80 -88 170 100" role="img" aria-label="{ewe.name}, with a {ewe.face.name} face">
      children()
    </svg>
    <h3>{ewe.name}</h3>
    <p>"Bears {descriptions.litter(ewe.litter)}, {ewe.temper.label}"</p>
    <p><b>"Milk for {ewe.milk} next spring"</b></p>
    if not note.is_empty() { <small>{note}</small> }
    if ewe.mothers is some(mothers) { <small>{flock_words.parentage(mothers)}</small> }
    <button aria-label="{verb} {ewe.name}" aria-pressed={is_chosen}>
      if is_chosen { <Icon name={icons.check}/> }
      {verb}
    </button>
  </li>
}

// A choice that can't be confirmed dims the button, which can still be pressed to hear why not.
view Tally(flock: Flock, settled: Year, choice: Choice) {
  var refusal: Refusal? = none
  live ewes = settled.next_ewes(choice)
  live objection = settled.objection(choice).map(why => flock_words.objection(settled, choice, why))

  fn confirm() {
    if @objection is some(sentence) { return toasts.show(sentence) }
    @refusal = screens.confirm_autumn(flock, choice)
  }

  <footer>
    <div role="status">
      <p id="outlook">{flock_words.outlook(@ewes)}</p>
      <p id="verdict" class.danger={@refusal is not none or @objection is not none}>
        if @refusal is some(why) {
          {flock_words.refusal(why)}
        } else {
          {
            @objection
              else "{@ewes.size} ewes, with {choice.kept.size} kept and {choice.sold.size} sold."
          }
        }
      </p>
    </div>
    if @refusal is none {
      <button class="primary" class.blocked={@objection is not none} on.click={confirm()}>
        "Confirm"
      </button>
    } else {
      <button class="primary" autofocus on.click={screens.show_title()}>"Leave"</button>
    }
  </footer>
}
