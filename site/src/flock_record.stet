// The record of a flock, which has each settled year's flock book.
import icons { Icon }
import widgets/dialog
import widgets/tabs
import ./flock_book
import ./flock_book_table { FlockBookTable }
import ./flock_words
import ./own_flock { Flock }

pub view RecordButton(flock: Flock, ...button) {
  var is_open = false

  <button on.click={@is_open = true} ...>"The record"</button>
  if @is_open {
    <RecordDialog flock={flock} key={flock.seed} on.close={@is_open = false}/>
  }
}

view RecordDialog(flock: Flock, on.close) {
  var shown = flock.years.size - 1

  <dialog.Dialog class="flock-record light" aria-label="The record" on.close={on.close()}>
    <header>
      <h2>"The record"</h2>
      <button class="ghost icon" aria-label="Close the record" on.click={on.close()}>
        <Icon name={icons.x}/>
      </button>
    </header>
    <p id="total">{flock_words.total(flock)}</p>
    <tabs.Tabs
      id="years"
      aria-label="Years"
      items={List.filled_by(flock.years.size, at => at)}
      selected={@shown}
      on.select={@shown = value}
    >
      view label(at) { "Year {at + 1}" }
    </tabs.Tabs>
    <tabs.Panel id="years"><Book flock={flock} at={@shown} key={@shown}/></tabs.Panel>
  </dialog.Dialog>
}

view Book(flock: Flock, at: Int) {
  settled = flock.years.get(at) else return

  <div class="year">
    <h3>"{settled.thriving().size} of {settled.lambs.size} lambs thrived"</h3>
    if flock.choices.get(at) is some(choice) {
      <p>{flock_words.kept(settled, choice)}</p>
      <p>{flock_words.sold(settled, choice)}</p>
    } else if not flock.is_finished() {
      <p>"Its autumn hasn't been confirmed yet."</p>
    }
  </div>
  <FlockBookTable lines={flock_book.lines(settled.ewes_at_grass(), settled.lambs)}/>
}
