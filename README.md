# Whose Lamb Is This

This is a game in a web page, about a night in a lambing shed. A ewe knows her lambs by smell and
nudges the rest away. Some ewes have more lambs than milk, and some have milk to spare. You have
until dawn to get every lamb to a ewe who'll keep it, and then you see which of them thrive in
summer. You can play single nights, or keep a flock of your own for five years.

## Run it, and play a first night

The game is written in Stet. Run this, and open http://127.0.0.1:8080.

    stet run --watch

Choose "A quiet start". You drag ewes into pens, lambs to ewes, and bedding or bottles onto lambs.
The old shepherd points out each move. Press `p` to pause when she does, since you can work while
the night is paused, and press `?` for help. If you make each move in the minute that she calls for
it, the night goes just like this, and all 10 lambs thrive.

| Time | What to do |
|-|-|
| 12:30 | Drag Peggy into a pen. She has milk to spare, and her straw will become bedding to lend. |
| 12:45 | Drag Peggy's bedding onto Jet, so that Jet smells of her. Then carry Jet to Peggy. |
| 1:37 | Pen Dilys, so that her twins don't wander off before she has licked them. |
| 1:38 | Rub Jet with Peggy's bedding again, since the borrowed smell is fading. |
| 2:14 | Pen Olive. |
| 2:45 | Carry Kit to Bess, who has just lambed and can still learn a smell. |
| 2:46 | Drag Dilys out onto the straw, and pen Bess. |
| 2:58 | Rub Jet a third time. Peggy's milk does the rest, and you can hurry on to dawn. |

## What's proved, and what's only tested

It's proved that a ewe goes by a lamb's present scent, that she never gives more milk than she has
made, and that a lamb's birth mother stays on its record. There are also proofs about bedding,
nursing, bottles and pens, about who raises each lamb, and that each year of a flock counts once.

The advice, the dealing of a night, saving, and all that the page draws or says are only tested. So
is deciding whether a lamb thrived, on which every score and the rules of a flock depend.

Below, a rule is proved only if it's in a list headed **Proved**. Everything else is only tested.

## The rules of a night

A night takes three to five minutes. "A quiet start" is always the same, and the other two single
nights deal new ewes and lambs each time.

### Smell

The color on a fleece is its smell, and the map shows what each ewe will accept. For 30 minutes
after giving birth, which is her *window*, a ewe learns any lamb that she licks for six minutes. If
that lamb wears another ewe's bedding, she learns the borrowed smell. In her window, a lamb that she
doesn't know waits for milk until it's licked. Her own lambs are born smelling a little unlike her,
so she may refuse one that wanders off unlicked.

**Proved**

- She accepts a scent just when it's within her tolerance of one that she learned.
- A lamb sucks no milk unless it's beside a ewe who accepts what it smells of in that minute.
- Outside her window, she nudges a lamb away just when she doesn't accept it, and a hungry one that
  she accepts gets milk unless her udder runs empty. In her window she nudges none away.
- She forgets nothing. She learns only her own smell, at the birth, and that of a lamb that she's
  licking. Once her window has shut, nothing changes what she knows.
- No move of yours changes what she knows, a lamb's own smell or the clock.

It's only tested that lambs are born on time and open their mother's window. So are each temper's
tolerance, whom she licks first, how far licking moves a smell, and when a lamb is hungry.

### Pens, bedding and nursing

A penned mother's straw becomes bedding, which works because she knows her own smell. It lets a lamb
nurse after her window has shut, and her milk changes the lamb's own smell for good. A distant scent
takes a second rub.

**Proved**

- Unless you carry it, a lamb only moves from one ewe in the open straw to another. A ewe goes into
  a pen or out of one only when you lead her.
- A rub gives a lamb that ewe's smell, and no other move touches its bedding.
- It smells of nothing else for 30 minutes, and then 2% less of the bedding each minute. At 80
  minutes the bedding is gone, and leaves nothing on the lamb's own smell.
- Only nursing and licking change a lamb's own smell. Each whole 3 ml that it sucks in one minute
  takes that smell 1% of the way to hers, up to 4%. Smaller sips do nothing, and don't add up.
- No feed takes its smell further from hers. While the two are further apart than her tolerance,
  3 ml or more brings it closer.
- The exception is that her milk never turns her against a lamb that wears no bedding. If a minute's
  feed would take its smell to one that she refuses, the smell is *held* as it was, and the lamb
  still gets the whole feed.

How long an adoption takes, how often lambs wander, and when you can carry, pen or rub are only
tested.

### Milk and bottles

Bottles and the lamp buy time for a lamb that has nowhere to go yet. The oldest lamb sucks first, so
the youngest can stay empty for a while even after a crowd is thinned to "just enough". A bottle,
which fills its belly, is the remedy.

"Fill a bottle" on a ewe's card puts a bottle like any other back on the shelf. That counts in what
she gave, but not as raising a lamb. If it can't be done, the button gives the first reason that
applies: she hasn't lambed, she isn't penned, the shelf is full, or she has too little milk. There
are no part-filled bottles, so a ewe with milk for one or none can never fill one.

**Proved**

- A ewe never gives more milk than she has made. She gives just what the lambs beside her suck, and
  240 ml for each bottle that you fill from her.
- For each lamb that she can feed, she gets 60 ml on lambing, and then 3 ml a minute. She also makes
  1 ml a minute to spare. She stops while her udder is full, at 150 ml a lamb, so a dry ewe makes
  none.
- No belly gains more than that lamb sucked, except from a bottle.
- There are never more bottles than the night began with. Only filling a bottle adds one, and only
  giving one takes one away.
- A bottle can be filled just when one is empty, before dawn, from a penned ewe who has lambed and
  has 240 ml. That changes no lamb and no bedding, and nothing about any ewe but what that one has
  given.

How fast a belly empties, and when a lamb will take a bottle, are only tested.

### Dawn and summer

A ewe is *willing* to raise a lamb if she has milk, and accepts its own smell, without bedding, at
dawn. She has *room* if she has fewer lambs so far than she can feed.

**Proved**

- Only a willing ewe raises a lamb. First, every lamb beside a willing ewe stays with her, even in a
  crowd.
- Then the strays choose, oldest first. Each tries its birth mother, and then the other ewes in the
  order that they lay as the night began. It takes the first who's willing and has room.
- If none of those has room, it takes the first who's willing. But on a flock's night, a lamb under
  the lamp takes the bottle instead. If none is willing, any lamb takes the bottle.
- No stray joins a ewe who's full, or takes the bottle, while a willing ewe is left with room.
- A ewe's lambs share her summer milk evenly, up to 80 liters each, and never get more than she
  makes.
- A lamb's record names the ewe that bore it in the night's list of births, and nothing changes that
  list or removes a lamb. The summer, the flock book and a settled year all name the same ewe, even
  after she's sold.

No lamb dies. One that goes short is thin or set back, and one that no ewe wants is bottle-fed. A
lamb that spends 45 minutes on an empty belly loses 5 kg, even if it's thin or bottle-fed, and its
story in the flock book then ends "Set back by N minutes on an empty belly." Weights, stars and
stories are only tested.

## The rules of your flock

"Your flock" is five years with the same ewes. Each year has a night and a summer, and there's an
autumn between years. The fifth dawn finishes the flock, and the title shows your best finished
total. "The record", which opens from the title and from autumn, has every settled year's flock
book, with who was kept and sold.

A ewe keeps her name, face, temper and litter size for life. Her *milk* is how many lambs she can
feed, and the eight founders have the litters and milk of The rush. Places, smells and due times are
dealt afresh each year, and a ewe starts with an empty udder, knowing no smell.

A night has seven hours and four bottles. The first ewe is due at 10:03 pm and the rest by 1:51 am,
so every lamb is born in the first four hours. No lamb shares a name with another of its year, or
with any ewe that the flock has had so far. Any other name can come round again.

In autumn you may keep lambs and sell any ewes, and nothing counts until you confirm.

**Proved**

- A choice is allowed just when it keeps at most two lambs that thrived, and leaves six to ten ewes.
- A ewe who raised three lambs or more, or more than her milk, has one less milk next spring.
  Otherwise, if she raised none or fewer than her milk, she has one more, up to three.
- Every ewe is a founder, unchanged but for her milk, or a lamb that thrived here in an earlier year.
- A kept lamb has her own name, her birth mother's face and litter, and the temper of the ewe who
  raised her. She starts with that ewe's milk of this year, and her record names both mothers.
- A flock counts a dawn only if it's that flock's next unsettled year, and always counts the night
  that it dealt for that year. It counts an autumn's choice just when that's allowed, is for this
  flock and year, and is the first.
- A dawn or a choice that's refused changes nothing, and nothing changes one that counted.
- There's no fifth autumn, and the total, which is the score, is the number of lambs on record as
  having thrived.

It's only tested that a settled year has its night's results, apart from the birth mothers. So are
counting what each ewe raised, and that next spring has just the unsold ewes and kept lambs, with
that milk.

## The rules of the advice

The old shepherd has a routine for getting each lamb to a ewe. She never suggests filling a bottle,
though she uses any that you've filled. To *follow* her is to do all that she says in each minute
before the next.

**On a single night,** she looks ahead to dawn before she speaks. If you follow her from any minute
on, no fewer lambs thrive than if you did nothing more. From dusk, even one of her moves a minute
brings every lamb through on each night that the tests deal. When lambs still need help and she sees
no way to give it, she says that it looks too late.

**On a flock's night,** she keeps to her routine until the last half hour. Then she sends to the
lamp any lamb that would end up in a crowd. In no test does following her leave a ewe with more
lambs than her milk.

**When a flock is short of milk,** lambs with no ewe wait in order of birth. She offers each place
that opens, after the ewe's own newborns, to the oldest, unless that ewe already accepts another.
She gives bottles only to as many of the oldest as there are places still to come, and has the extra
lambs under the lamp by dawn.

## The rules of the page

### Picking things up

A press picks whatever you can see at its very middle, by mouse or by finger, and one that just
misses picks what's near. To put bedding or a bottle back, let go of it over its own place, or within
10 px of where you took it. That changes nothing.

On a flock's night, more than six lambs in one place stand in two rows, and each one's card has a
button for each of the others.

### Cards

Click an animal, or press Enter on it, for a card with its record and a button for each move. A
card's name and close button stay in sight as it scrolls. On an upright phone it covers the end of
the shed that its animal isn't in, changes ends if the animal does, and has the map at its foot. The
diary is behind a button on the shed's wall there, and the night waits while it's open.

A lamb's card gives each mother's verdict. She takes a lamb in bedding only "for now" until its own
smell is close to hers, and it may need another rub. A nursing lamb is said to be "taking on her
smell" unless that smell is being held.

**Proved**

- Her verdict is "accepts" whenever she accepts a lamb that wears no bedding.
- If she "accepts" a lamb in bedding, her milk can't take its own smell to one that she'd refuse.

The verdict "can learn", and when "for now" turns to "accepts", are only tested.

### Saving

After a reload, a night that was under way comes back paused, but a summer's screen doesn't come
back. A night that was saved under older rules is played again by today's, without any carry or
bottle that the lamb no longer needs. Closing the tab ends a single night. Your best results are
kept in the browser, from the moment that a night reaches dawn.

The browser keeps one flock, even when the tab closes, and a year is settled at dawn. If you leave
before that, the same deal begins again. If you leave or reload after it, "Your flock" on the title
opens that summer until its autumn is confirmed. A finished flock goes on opening its fifth summer.

Between tabs, the first dawn or confirmation counts. The other tab learns of it at its own dawn or
confirmation, and then says so and changes nothing.

Starting a new flock asks first, unless there's none to lose. If the saved flock can't be read, the
title says so and offers a new one. It counts as unreadable if it has a choice that isn't allowed,
or a ewe who's neither a founder nor a lamb that thrived there.

## Known limits

- A lamb in bedding has little protection. A rub can undo an adoption, even with the ewe's own
  bedding, and nothing warns of it. While another ewe's bedding fades, she may nudge away a lamb of
  which the card said "accepts".
- A card says that a ewe is "learning its smell" whenever she's licking a lamb, even if her window
  will shut too soon.
- The diary's "now passes" can come while the card still says "for now", and that adoption can still
  fail.
- The sharing at dawn isn't always the best, since an older stray can take the only place that a
  younger one had.
- It isn't proved that every night can be won.
- Before she says "too late", the old shepherd only tries her routine and single moves. So a way may
  be there, and she may see one later.
- On a flock's night, following her may set a lamb back while it waits for a ewe who's due late.
- While a ewe with milk to spare is due, nobody can be sure who the extras will be. So a lamb that
  had a bottle can still be left over, as when she licks a younger one that has wandered to her.
  In the tests, that happens on fewer than 1 in 20 of the nights that are short of milk.
- A browser has no lock on its storage. Two tabs that save within a few milliseconds could both be
  told that they counted, though only one year would be kept.
- A saved flock still opens if it's been edited to change a ewe's milk or keep a ewe who was sold.
- It isn't proved that the code never panics. Indexes, sums and `require` lines are checked at run
  time wherever they aren't proved.
- Stet's pages are experimental. The game has only been tried in Chromium, with its emulated fingers.

## The code

    stet test              # runs the tests
    stet test --scripts    # also runs those in test/, which need Python and Chromium
    stet prove             # proves the claims
    stet release           # writes the site to site/dist

Each name below is a .stet file in site/src. Its tests and its style sheet, if it has any, are
beside it under the same name.

| Part | Files |
|-|-|
| A night's rules | scent, nose, udder, lamb, ewe, pens, chores, wandering, shed, reception, nights, summer |
| What the shed's claims mean | promises |
| A flock's rules | spring, year, own_flock |
| What's saved of a night | journal |
| The advice for each kind of night | advice, single_night_advice, flock_night_advice |
| What both kinds share | tips, routine, foresight, matching, pairs |
| The advice when milk is short | short_milk |
| The night behind the title | demonstration |
| Where things stand, and what a drop does | floor, measures, pieces |
| Wording | words, descriptions, news, flock_book, flock_words |
| A scent's name and color | notes |
| The page's state | game, hand, keeping, screens |
| The screens | app, title_screen, night_screen, summer_screen, autumn_screen |
| The picture of the shed | stage, scenery, animals, tags, supplies, arrow |
| The other views | cards, scent_map, counsel, help, meadow, stars, flock_book_table, flock_record |

Five .tests files there hold only helpers. shepherds has the ways to play a night, and playing drives
the page. samples, sample_years and sample_journals have sheds, settled years and saved nights.

The scripts in test/ drive the built site in Chromium, through test/driver/page.py. fingers.py drags
with fingers of several widths, pressing.py checks that a press picks what's in sight, and pace.py
checks that the advice doesn't slow Hurry. Stet itself writes saved/, which records the layout of
saved data, and proofs/found/, which keeps its long searches.

The page uses Stet's look, icons, dialogs, tabs, toasts, shortcuts and data table. It leaves out
extra/sortable, since animals are dropped on places in an SVG picture and aren't put in order. A
phone's diary is a `dialog.Sheet`, but its card isn't, since that's modal and the shed has to stay
in reach. It leaves out tooltips, since a card says more and works by touch. Autumn's animals are
pictures and not a data table, since they're chosen by eye.
