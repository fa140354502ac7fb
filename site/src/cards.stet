// The card for the animal that's been picked. It has its record, and a button for each chore, so
// that the game can be played without dragging.
import icons { Icon }
import ./chores { Chore }
import ./descriptions
import ./floor
import ./game
import ./hand
import ./lamb { EweId, LambId }
import ./notes { Swatch }
import ./reception
import ./scent { Scent }
import ./scent_map { ScentMap }
import ./shed { Shed }
import ./words

pub view LambCard(shed: Shed, id: LambId) {
  lamb = shed.lambs.get(id) else return

  <Card name={lamb.name} scent={lamb.scent()} doing={descriptions.lamb_doing(shed, id)}>
    <dl>
      <dt>"Born"</dt>
      <dd>"to {shed.ewes[lamb.birth_mother].name}, {words.clock(shed, lamb.born_at)}"</dd>
      <dt>"Smells of"</dt>
      <dd>{descriptions.smell(lamb)}</dd>
      <dt>"Belly"</dt>
      <dd>{descriptions.belly(lamb)}</dd>
    </dl>
    <div class="row">
      <ChoreButton shed={shed} chore={:bottle(id)}>
        "Give a bottle ({shed.bottles} left)"
      </ChoreButton>
      <ChoreButton shed={shed} chore={:carry(id, :lamp)}>"Put under the lamp"</ChoreButton>
    </div>
    if floor.is_huddle(shed, lamb.place) { <Huddle shed={shed} id={id}/> }
    <ul class="mothers" aria-label="Ewes who have lambed">
      for ewe in shed.mothers() { <EweRow shed={shed} lamb={id} ewe={ewe}/> }
    </ul>
    if not shed.ewes_due().is_empty() {
      <ul class="due" aria-label="Ewes who are due">
        for ewe in shed.ewes_due() { <EweRow shed={shed} lamb={id} ewe={ewe}/> }
      </ul>
    }
  </Card>
}

// However tightly they stand, a tap on any lamb of a huddle leads to each of the others.
view Huddle(shed: Shed, id: LambId) {
  live place = shed.lambs.get(id)?.place

  <div class="row huddle" role="group" aria-label="Huddled with">
    <small>"Huddled with"</small>
    for other, lamb in shed.lambs key other {
      if other != id and lamb.place == @place {
        <button
          class="small"
          aria-label="Open {lamb.name}'s card"
          on.click={hand.pick_by_key(:lamb(other))}
        >
          {lamb.name}
        </button>
      }
    }
  </div>
}

view EweRow(shed: Shed, lamb: LambId, ewe: EweId) {
  live name = shed.ewes[ewe].name
  live verdict = reception.of(shed, ewe, lamb)

  <li>
    <Swatch scent={shed.ewes[ewe].scent} class="swatch"/>
    <div><b>{@name}</b>" "<small>{words.milk_status(shed, ewe)}</small></div>
    if shed.ewes[ewe].has_lambed() {
      <span class="verdict is-{@verdict.name}">{@verdict.label}</span>
      <ChoreButton shed={shed} chore={:rub(lamb, ewe)} aria-label="Rub with {@name}'s bedding">
        "Rub"
      </ChoreButton>
    }
    <ChoreButton shed={shed} chore={:carry(lamb, :beside(ewe))} aria-label="Carry to {@name}">
      "Carry"
    </ChoreButton>
  </li>
}

pub view EweCard(shed: Shed, id: EweId) {
  ewe = shed.ewes.get(id) else return

  <Card name={ewe.name} scent={ewe.scent} doing={descriptions.ewe_doing(shed, id)}>
    <dl>
      <dt>"Smells of"</dt>
      <dd>{notes.name(ewe.scent)}</dd>
      <dt>"Temper"</dt>
      <dd>{ewe.nose.temper.label}</dd>
      <dt>"Milk for"</dt>
      <dd>{Int(ewe.udder.feeds).with_noun("lamb", "lambs")}</dd>
      if game.deal is :flock(dealt) and dealt.ewes.get(id)?.mothers is some(mothers) {
        <dt>"Born to"</dt>
        <dd>{mothers.born_to}</dd>
        <dt>"Raised by"</dt>
        <dd>{mothers.raised_by}</dd>
      }
      if ewe.has_lambed() {
        <dt>"Tonight"</dt>
        <dd>"made {ewe.udder.made.with_commas()} ml, gave {ewe.udder.given.with_commas()} ml"</dd>
        <dt>"Gave birth to"</dt>
        <dd>
          {words.lamb_names(
            shed,
            shed.lamb_ids().filter(lamb => shed.lambs[lamb].birth_mother == id),
          )}
        </dd>
        <dt>"Licked"</dt>
        <dd>{words.lamb_names(shed, ewe.licked)}</dd>
      }
    </dl>
    <div class="row">
      // With every pen taken, trying the first one explains what's in the way.
      <ChoreButton
        shed={shed}
        chore={
          if shed.pens.holds(id) { :turn_out(id) } else { :pen(id, shed.pens.free_pen() else 0) }
        }
      >
        if shed.pens.holds(id) { "Turn her out" } else { "Put her in a pen" }
      </ChoreButton>
      <ChoreButton shed={shed} chore={:fill_bottle(id)}>"Fill a bottle"</ChoreButton>
    </div>
  </Card>
}

view Card(name: Str, scent: Scent, doing: Str, children: view()) {
  <section id="card" class="record" tabindex="-1" aria-label="{name}'s record">
    <header id="card-name">
      <Swatch scent={scent} class="swatch"/>
      <h2>{name}</h2>
      <button class="ghost icon small" aria-label="Close the record" on.click={hand.put_away()}>
        <Icon name={icons.x}/>
      </button>
    </header>
    <p class="doing">{doing}</p>
    children()

    // An upright screen has no side panel for the map.
    if hand.floor.is_tall { <ScentMap shed={game.shed} focus={hand.picked}/> }
  </section>
}

// A chore that can't be done is dimmed, but can still be pressed to hear why not.
view ChoreButton(shed: Shed, chore: Chore, children: view(), ...button) {
  <button
    class="small"
    class.blocked={chores.snag(shed, chore) is not none}
    on.click={game.attempt(chore)}
    ...
  >
    children()
  </button>
}
