// How to play, and the keyboard's shortcuts.
import widgets/dialog
import widgets/shortcuts
import ./chores { bottle_milk }
import ./ewe { licking_minutes }
import ./game
import ./lamb { bedding_minutes }
import ./nose { window_minutes }
import ./pens { soaking_minutes }
import ./summer { setback_minutes }
import ./tags { Bubble, Mood }

type Shortcut = pause | hurry | advice | help

const commands: List<shortcuts.Command<Shortcut>> = [
  shortcuts.Command { id: :pause, label: "Pause or play", keys: "p" },
  shortcuts.Command { id: :hurry, label: "Hurry or slow down", keys: "h" },
  shortcuts.Command { id: :advice, label: "Advice on or off", keys: "a" },
  shortcuts.Command { id: :help, label: "How to play", keys: "?" },
]

pub var is_open = false

var listener = shortcuts.Listener()

pub fn open() { @is_open = true }

pub fn press(event: KeyEvent) {
  shortcut = @listener.press(event, commands) else return
  match shortcut {
    :pause => game.set_pace(if game.pace == :paused { :steady } else { :paused })
    :hurry => game.set_pace(if game.pace == :hurried { :steady } else { :hurried })
    :advice => game.set_advice(not game.wants_advice)
    :help => open()
  }
}

pub view Help() {
  if @is_open {
    <dialog.Dialog class="help" aria-label="How to play" on.close={@is_open = false}>
      <h2 tabindex="-1" autofocus>"How to play"</h2>
      <p>
        "By dawn, get every lamb to a ewe who'll keep it and has the milk for it. Drag things about "
        "the shed, or click an animal for its card. You can go on working while the night is paused."
      </p>
      <Lessons/>
      <div class="keys">
        <ul>
          for mood in Mood.all {
            <li>
              <svg viewBox="-12 -12 24 24" aria-hidden="true"><Bubble mood={mood}/></svg>
              {mood.meaning}
            </li>
          }
        </ul>
        <shortcuts.Sheet commands={commands}/>
      </div>
      <button class="primary" on.click={@is_open = false}>"Got it"</button>
    </dialog.Dialog>
  }
}

view Lessons() {
  <div class="lessons">
    <section>
      <h3>"Licking"</h3>
      "For {window_minutes} minutes after giving birth, a ewe learns any lamb that she licks, hers or "
      "not. Each takes {licking_minutes} minutes. The color on a fleece shows its smell."
    </section>
    <section>
      <h3>"Pens"</h3>
      "Lambs wander in the open straw, but not into or out of a pen. After {soaking_minutes} minutes "
      "in one, a mother has bedding to lend."
    </section>
    <section>
      <h3>"Bedding"</h3>
      "A rubbed lamb smells of that ewe, fading over {bedding_minutes} minutes. Her milk changes its "
      "smell for good, but slowly, so a distant scent takes another rub. Watch a lamb that she only "
      "takes “for now”."
    </section>
    <section>
      <h3>"Bottles and the lamp"</h3>
      "These buy time. A lamb that spends {setback_minutes} minutes of the night with an empty belly "
      "won't thrive, whoever takes it in. The oldest lamb sucks first, so give a bottle to a younger "
      "one that's left empty."
    </section>
    <section>
      <h3>"Filling a bottle"</h3>
      "When a bottle is empty, pen a mother and press “Fill a bottle” on her card. It takes "
      "{bottle_milk} ml from her at once, so she needs that much in her udder, and it leaves less for "
      "her lambs. A ewe with milk for one never holds enough."
    </section>
    <section>
      <h3>"Your flock"</h3>
      "Keep the same ewes for five years, and score every lamb that thrives. Each year is settled at "
      "dawn, and this browser keeps it. Milk may be short, so leave the extra lambs under the lamp, "
      "where they'll take the bottle rather than crowd a full ewe."
    </section>
    <section>
      <h3>"Autumn"</h3>
      "A ewe who raised three lambs or more, or more than she had milk for, has milk for one less "
      "next spring. One who raised none, or had milk to spare, has milk for one more, up to three. "
      "Keep up to two lambs that thrived and sell any ewes, to end with six to ten. A kept lamb has "
      "her birth mother's face and litter, and the temper and milk of the ewe who raised her."
    </section>
  </div>
}
