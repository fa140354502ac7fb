# Whose Lamb Is This

A game in a web page, about one night in a lambing shed. A ewe knows her lambs by smell and nudges
the rest away. Some ewes have more lambs than milk, and some have milk to spare. You have until dawn
to get every lamb to a ewe who'll keep it, and then you see the flock in summer. Play single nights,
or keep a flock of your own for five years.

    stet run --watch    # serves it at http://127.0.0.1:8080
    stet test           # --scripts adds those in test/, which need Python and Chromium
    stet prove
    stet release        # writes the site to site/dist

It's written in Stet, whose pages are experimental. It has only been tried in Chromium.

## How to play

Begin with "A quiet start", where the old shepherd points out each move. The other two nights deal a
new flock each time. A night takes three to five minutes, and you can work while it's paused.

- **Drag a ewe into a pen.** Lambs don't wander in or out, and her straw becomes bedding to lend.
- **Drag a lamb to a ewe.** For 30 minutes after giving birth, she learns any lamb that she licks.
- **Drag her bedding onto a lamb** if that window has shut. The borrowed smell fades, but her milk
  changes the lamb's own smell for good. A distant scent takes a second rub.
- **Bottles and the lamp** buy time for a lamb that has nowhere to go yet.
- **"Fill a bottle"** on a penned mother's card takes 240 ml from her, and puts a full bottle back
  on the shelf.

On a single night, the old shepherd looks ahead to dawn before she speaks. If you do all that she says
in each minute before the next, from any minute on, no fewer lambs thrive than if you did nothing
more. When lambs still need help and she sees no way to give it, she says that it looks too late. She
only tries her usual routine and single moves, so a way may be there, and she may see one later.

The color on a fleece is its smell, and the map shows what each ewe will accept. Click an animal, or
press Enter on it, for a card with its record and a button for each move. Press `?` for help.

A press picks whatever you can see at its very middle, by mouse or by finger, and one that just
misses picks what's near. To put bedding or a bottle back, let go of it over its own place, or within
10 px of where you took it. That changes nothing.

A card says "accepts" whenever a ewe accepts a lamb that wears no bedding. She takes one in bedding
only "for now" until its own smell is close to hers, and it may need another rub. A nursing
lamb is said to be "taking on her smell" unless that smell is being held (see below). A card says
that a ewe is "learning its smell" whenever she's licking a lamb, even if her window will shut too
soon. The diary's "now passes" can come while the card still says "for now", and that adoption can
still fail.

Filling a bottle takes no time, and can be done whenever one is empty, so the shelf never has more
than the night began with. She needs to have the whole 240 ml in her udder. It counts in what she
gave, but not as raising a lamb, and her bedding stays as it was. The bottle is like any other.

Your best results are kept in the browser, from the moment that a night reaches dawn. After a
reload, a night that was under way comes back paused. The summer's screen doesn't. Closing the tab
ends a single night. One that was saved under older rules is played again by today's, without any carry or
bottle that the lamb no longer needs.

A card's name and close button stay in sight as it scrolls. On an upright phone it covers the end of
the shed that its animal isn't in, changes ends if the animal does, and has the map at its foot.
The diary is behind a button on the shed's wall there, and the night waits while it's open.

## Your flock

"Your flock" on the title screen is five years with the same ewes. Each year has a night and a
summer, and there's an autumn between years. The score is the total of lambs that thrived.

**Spring.** A ewe keeps her name, face, temper and litter size for life. Her milk is how many lambs
she can feed, and the eight founders have the litters and milk of The rush. A night has seven hours
and four bottles, and every lamb is born in the first four hours. Places, smells and due times are
dealt afresh each year, and a ewe starts with an empty udder, knowing no smell. No lamb shares a name
with another of its year, or with any ewe that the flock has had so far.

**Dawn.** Milk may be short, so a lamb under the lamp takes the bottle rather than a full ewe. When
lambs outnumber the flock's milk, the advice has the extra ones under the lamp by dawn. In the last
half hour it sends to the lamp any lamb that would end up in a crowd. More than six lambs in one
place stand in two rows, and each one's card has a button for each of the others.

On such a night, lambs with no ewe wait in order of birth. The advice offers each place that opens,
after the ewe's own newborns, to the oldest, unless she already accepts another. It gives bottles
only to as many of the oldest as there are places still to come. While a ewe with milk to spare is
due, nobody can be sure who the extras will be, so a lamb that had a bottle can still be left over,
as when she licks a younger one that has wandered to her. That happens on fewer than 1 in 20 of
these nights in the tests.

**Autumn.** A ewe who raised three lambs or more, or more than her milk, has one less milk next
spring. Otherwise, if she raised none or fewer than her milk, she has one more, up to three. You may
keep up to two lambs that thrived and sell any ewes, so long as the flock ends with six to ten. A
kept lamb has her birth mother's face and litter size, and the temper and this year's milk of the ewe
who raised her. Nothing counts until you confirm.

**The record** has every settled year's flock book, with who was kept and sold. It opens from the
title and from autumn. The fifth dawn finishes the flock, and the title shows your best finished total.

**Keeping it.** The browser keeps one flock, even when the tab closes. A year is settled at dawn. If
you leave before that, the same deal begins again, though a reload brings the night back. If you
leave after, you come back to that summer until its autumn is confirmed. Between tabs, the first dawn
or confirmation counts, and the other tab says so and changes nothing. Starting a new flock asks
first. If the saved flock can't be read, the title says so and offers a new one.

## The rules that it keeps

The rules in bold and the points under them are proved, and what's only tested is named after each
list. One gap is shared by every score and by the rules of a flock: deciding whether a lamb thrived
is only tested.

**A ewe goes by a lamb's present scent.**

- She accepts a scent just when it's within her tolerance of one that she learned.
- A lamb sucks no milk unless it's beside a ewe who accepts what it smells of in that minute.
- Outside her window, she nudges a lamb away just when she doesn't accept it, and a hungry one that
  she accepts gets milk unless her udder runs empty. In her window she nudges none away.
- She forgets nothing. She learns only her own smell, at the birth, and that of a lamb that she's
  licking. Once her window has shut, nothing changes what she knows.
- No move of yours changes what she knows, a lamb's own smell or the clock.

Only tested: that lambs are born on time and open their mother's window, that six minutes' licking
does teach her a smell, whom she licks and feeds first, each temper's tolerance, and when a lamb is
hungry.

**Her own milk never turns her against a lamb that wears no bedding.**

- If a minute's feed would take its smell to one that she refuses, the smell stays as it was. The
  lamb still gets the whole feed.
- Her verdict is "accepts" whenever she accepts a lamb without bedding.
- If she "accepts" a lamb in bedding, her milk can't take its own smell to one that she'd refuse.

A lamb in bedding has no other protection. A rub can undo an adoption, even with her own bedding,
and nothing warns of it. And while another ewe's bedding fades, she may nudge away a lamb of which
the card said "accepts".
Only tested: the verdict "can learn", and when "for now" turns to "accepts".

**Bedding is only borrowed.**

- A rub gives a lamb that ewe's smell, and no other move touches its bedding.
- It smells of nothing else for 30 minutes, and then 2% less of the bedding each minute. At 80
  minutes the bedding is gone, and leaves nothing on the lamb's own smell.

**Nursing changes a lamb's own smell,** except where that would turn her against it, as above.

- Each whole 3 ml that it sucks in a minute takes its smell 1% of the way to hers, up to 4%. A sip
  of under 3 ml does nothing.
- No feed takes its smell further from hers. While the two are further apart than her tolerance,
  3 ml or more always brings it closer.
- Only nursing and licking change it.

Only tested: how far licking moves it, and how long an adoption takes.

**She never gives more milk than she has made.**

- For each lamb that she can feed, she gets 60 ml on lambing, and then 3 ml a minute. She also makes
  1 ml a minute to spare.
- She stops while her udder is full, at 150 ml a lamb, so a dry ewe makes none.
- She gives just what the lambs beside her suck, and 240 ml for each bottle that you fill from her.
- No belly gains more than that lamb sucked, except from a bottle.

**There are never more bottles than the night began with.**

- Only filling a bottle adds one, and only giving one takes one away.
- A bottle can be filled just when one is empty, before dawn, from a penned ewe who has lambed and
  has 240 ml.
- Filling one changes no lamb and no bedding, and nothing about any ewe but what that one has given.

Only tested: which reason the button gives, that milking doesn't count as raising a lamb, and that a
bottle fills the belly.

**A lamb's birth mother stays on its record.**

- Its record names the ewe that bore it in the night's list of births. Nothing changes that list or
  removes a lamb.
- The summer flock, the flock book and a settled year all name the same ewe, even after she's sold.

**Pens hold.**

- Unless you carry it, a lamb only moves from one ewe in the open straw to another.
- A ewe goes into a pen or out of one only when you lead her.

**Only real adoptions last.** A ewe is *willing* to raise a lamb if she has milk, and accepts its own
smell, without bedding, at dawn.

- Only a willing ewe raises a lamb, so a dry one raises none.
- Her lambs share her summer milk evenly, up to 80 liters each, and never get more than she makes.

**At dawn no stray joins a ewe who's full while another who's willing has room.** A ewe has room if
she has fewer lambs so far than she can feed.

- First, every lamb beside a willing ewe stays with her, even in a crowd.
- Then the rest choose, oldest first. Each tries its birth mother, and then the other ewes in the
  order that they lay as the night began. It takes the first who's willing and has room.
- If none of those has room, it takes the first who's willing. But on a flock's night, a lamb under
  the lamp takes the bottle instead.
- If none is willing, it takes the bottle. No lamb does so while a willing ewe is left with room.

That isn't always the best sharing, since an older stray can take the only place that a younger one
had.

**Each year counts once, for its own flock, and never changes.**

- A flock counts a dawn only if it's that flock's next unsettled year, and always counts the night
  that it dealt for that year.
- It counts an autumn's choice just when that's allowed, is for this flock and year, and is the first.
- A dawn or a choice that's refused changes nothing, and nothing changes one that counted.
- There's no fifth autumn, and the total is the number of lambs on record as having thrived.

Only tested: that a settled year has its night's results, apart from the birth mothers, that the page
saves the flock and shares it between tabs, and the best total. A browser has no lock on its storage,
so two tabs that save within a few milliseconds could both be told that they counted, though only
one year would be kept.

**Every ewe is a founder or a lamb that thrived here.**

- A founder is unchanged but for her milk.
- A kept lamb thrived in an earlier year. She has her own name, her birth mother's face and litter,
  and the temper of the ewe who raised her, and her record names them both.

**Autumn.**

- A ewe's next milk follows from this year's and the number that she raised, as given above. A kept
  lamb starts with the milk of the ewe who raised her.
- A choice is allowed just when it keeps at most two lambs that thrived, and leaves six to ten ewes.

Only tested: counting what each ewe raised, and that next spring has just the unsold ewes and kept
lambs, with that milk. A saved flock is checked as it's read, and counts as unreadable if it has a
ewe who's neither a founder nor such a lamb, or a choice that isn't allowed.

Everything else is only tested. That includes when you can carry, pen, rub or give a bottle, how
fast a belly empties, how often lambs wander, weights, stars and the flock book's stories. It also
includes how a night is dealt and its lambs are named, bringing a night back after a reload, the
advice, and all that the page draws or says.

Following the advice from dusk brings every lamb through on each single night that the tests deal,
but it isn't proved that every night can be won. That it's never worse than doing nothing more is
only tested too, and so is what a press picks, with Chromium's emulated fingers. On a flock's night it leaves no ewe with more lambs than
her milk in any test, but a lamb may be set back while it waits for a ewe who's due late.

It isn't proved that the code never panics. Indexes, sums and `require` lines are checked at run time
wherever they aren't proved.

## Choices that the brief left open

- No lamb dies. One that goes short is thin or set back, and one that no ewe wants is bottle-fed.
- 45 minutes on an empty belly cost a lamb 5 kg, even a thin or bottle-fed one. Its story in the
  flock book then ends "Set back by N minutes on an empty belly."
- The first scent that a ewe learns is her own, from the birth, which is why her bedding works. Her
  own lambs are born smelling a little different, so she may refuse one that wanders off unlicked.
- During her window she turns no lamb away, but one that she doesn't know waits for milk until it's
  licked.
- A ewe who licks a lamb in another ewe's bedding learns the borrowed smell.
- The oldest lamb sucks first. So the youngest can stay empty for a while even after a crowd is
  thinned to "just enough", and a bottle is the remedy.
- Sips under 3 ml don't add up. Only each whole 3 ml of one minute's feed changes a lamb's smell.
- A ewe with less than 240 ml in her udder can't fill a bottle, since she never gives more than she
  has made, and there are no part-filled bottles. The button says so, unless she hasn't lambed, isn't
  penned or the shelf is full, which come first. A ewe with milk for one holds only 150 ml, so she
  can never fill one, and nor can a dry ewe.
- The advice never suggests filling a bottle, though it uses any that you've filled.
- The first flock starts without a question, since there's nothing to lose.
- A flock's first ewe is always due at 10:03 pm, and the rest at any time up to 1:51 am.
- A lamb's name can come round again in a later year, unless that lamb was kept.
- A tab learns that another got there first at its own dawn or confirmation, and not before.
- After a flock's dawn, a reload goes to the title, where "Your flock" opens that summer. A finished
  flock goes on opening its fifth summer until a new one is started.

## The code

It's all in site/src.

| | |
|-|-|
| The rules | scent, nose, udder, lamb, ewe, pens, chores, wandering, shed, nights, summer |
| What the shed's claims mean | promises |
| A flock's rules | spring, year, own_flock |
| What's saved of a night | journal |
| The advice | matching, reception, advice |
| Layout and wording | floor, pieces, notes, words, descriptions, news, flock_book, flock_words |
| The page's state | game, hand, keeping, screens |
| The views | app, the four screens, and the rest, most with a style sheet beside them |

The page uses Stet's look, icons, dialogs, tabs, toasts, shortcuts and data table. It leaves out
extra/sortable, since animals are dropped on places in an SVG picture and aren't put in order. A
phone's diary is a `dialog.Sheet`, but its card isn't, since that's modal and the shed has to stay
in reach. It leaves out tooltips, since a card says more and works by touch. Autumn's animals are
pictures and not a data table, since they're chosen by eye.
