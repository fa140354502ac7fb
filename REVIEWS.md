# Reviews

## 2027-01-09, of commit 3ac94ef

I found one small bug, in the advice, and no break of SPEC.md's three rules.

### Bug: the advice gives bottles to a flock's extra lambs

**Input.** Play year 1 of the flock with seed 35, `Flock(35)`, doing all that the advice says in each
minute before the next. Keep May and Tam, and sell none. Year 2 then has 21 lambs and milk for 19.
Play it in the same way.

**The right answer.** The two extra lambs get no bottle. README.md says that when lambs outnumber the
flock's milk, the advice has the extra ones under the lamp by dawn, "and gives them none of the
night's bottles".

**What it did.** At 12:13 am the page said "Rye's belly is all but empty. Drag a bottle over.", and at
12:33 am it said the same of Zip. Those two are the extras. They're the only lambs that didn't
thrive, and the flock book says of each "No ewe who'd have it had room."

**How often.** I played flocks 0 to 99 for five years each in that way, keeping two lambs at random.
On 71 of the 190 nights that were short of milk, the advice gave a bottle to a lamb that ended up
bottle-fed, and on some it gave them all four. On 9 of those 71, the bottles ran out and a lamb that
a ewe did raise was set back.

### For the owner to decide

README.md allows each of these, or is silent on it.

1. **A card can say "accepts", and not "for now", of a lamb that she's about to refuse.** In "A quiet
   start", pen Peggy and Isla at midnight, and rub Gus with Peggy's bedding at 12:30. From 12:35 his
   card says that Isla "accepts" him. With no further move, she nudges him away from 1:12 until 1:37,
   as the bedding fades. Should a lamb in another ewe's bedding be "for now"?
2. **A ewe's own bedding can undo an adoption that had held.** In The rush with seed 15, follow the
   advice until 3:20 am, and then pen Hattie if she isn't penned. Left alone, Wren thrives with her.
   Rub Wren with Hattie's bedding at 4:40, and it's bottle-fed. 24 of 300 deals had a lamb that its
   ewe would lose by such a rub. Nothing warns of it before the rub.
3. **A card says that she's learning a smell when she has no time to finish.** In "A quiet start",
   pen Peggy and Isla at midnight, and carry Gus to Peggy at 12:30. At 12:31 and 12:32 his card says
   "Peggy is licking it, and learning its smell.", above her verdict, "refuses". At 12:33 she nudges
   him away.
4. **Two tabs can both be told that their dawn counted.** When a script brought two windows to dawn
   at the same instant, that happened 15 times in 15, and one year was kept. The last ticket leaves
   this limit as it is, and a person is unlikely to meet it.

### What I tried

All but the last of these were on the built site, in Chromium.

- The proved rules as the page runs them. In 40 nights of mixed advice and random moves, every udder,
  belly, named smell, birth mother and bottle count on the page matched the rules run outside it.
- Filling a bottle, pressing it twice, and reloading afterward. Dragging, and the shortcuts.
- A flock through five years, and a dawn and an autumn with storage full. The page said that it
  couldn't save, and kept those years once there was room.
- A saved flock that was cut short or edited. One with a ewe from nowhere, three kept lambs or a
  sixth year is unreadable. One with edited milk, or with a sold ewe still in it, opens.
- Double presses on "Start a new flock" and "See them in summer", in eight windows from 320 by 568
  to 1920 by 1080. Nothing was lost.
- Every animal's card in four upright windows, with 6, 7, 9 and 10 ewes. None covered its animal.
  Thirty lambs on Hurry, with the advice on, kept pace.
- Through tests that I didn't commit: the advice won all of 900 single nights for a player who pauses
  for it, and never went round in circles there, after random play or on 500 flock nights. "Can
  learn" always came true beside a penned ewe. In 300 Full moons left alone, no stray crowded a ewe
  that it could have avoided.

## 2027-01-09, a second review, of commit 829bd38

I found three bugs, all in picking things up and putting them down, and no break of SPEC.md's three
rules. The code is as the first review found it, so its bug is still open too.

### Bug 1: on a phone, a finger on the bedding picks up the ewe, or nothing

**Input.** On a touch screen, in "A quiet start", pen Peggy at midnight and pause at 12:50. The advice
says "Drag Peggy's bedding onto Jet". Put a finger on the very middle of her bedding, and drag to Jet.

**The right answer.** Jet is rubbed, as README.md and the advice say. A mouse does that at 844 by 390,
and so does a finger of any of the widths below at 1024 by 768.

**What it did.** It depends on the window, and on how wide the touch is.

| Window | 2 or 16 px wide | 24 px | 28 px | 32 px |
|-|-|-|-|-|
| 390 by 800 | rubs Jet | rubs Jet | nothing | turns Peggy out |
| 844 by 390 | nothing | turns Peggy out | nothing | turns Peggy out |

No notice is shown. Turning her out loses her bedding, which takes another 15 minutes, and lets her
lambs wander. With two or three lambs in the pen, the finger picks up the last lamb instead. Bottles
can go the same way: at 390 by 800, with Isla in the first pen at 2:40, a drag from the second bottle's
teat carried Gus to the lamp. The card's "Rub" button is a way round it.

These were Chromium's emulated touches (`Input.dispatchTouchEvent`, with `radiusX` and `radiusY` at
half the width). I had no real phone.

### Bug 2: putting the bedding back rubs a lamb with it

**Input.** In "A quiet start", pen Olive at midnight and pause at 2:40, when she has three lambs. With
a mouse at 1280 by 800, pick up her bedding by its middle, drag it away, and put it back just where
it was.

**The right answer.** Nothing changes, as when there are two lambs in the pen. It wasn't dropped on a
lamb, and the player has changed their mind.

**What it did.** Kit is rubbed, and the bedding is gone for 15 minutes. A click on the bedding that
slips by 9 px does the same, or a tap that slips by 6 px at 390 by 800. With two lambs, it can happen
if the bedding is held by its lower left. The first review's second question shows that such a rub
can undo an adoption.

### Bug 3: with five or six lambs in a row, a lamb's face picks its neighbor

**Input.** In "A quiet start", wait until 2:40, and put Ivy, Gus, Jet, Bud and Rue under the lamp. The
advice says "Drag Ivy over to her", meaning Peggy. Drag Ivy there by the middle of her face, which is
in plain sight.

**The right answer.** Ivy is carried, since she's the lamb under the pointer.

**What it did.** Gus was carried. A click or a tap on any face but the last opens the next lamb's card,
at 1280 by 800 and at 390 by 800. A lamb's colored patch and its name pick the right one, and so does
its face in a row of three or four.

### For the owner to decide

README.md allows both of these, or is silent on them.

1. **Advice that's taken late on a single night can cost lambs that would have thrived.** Leave "A
   quiet start" alone, and 6 thrive. Leave it until 4:05 and then do all that the advice says, and 5
   do. It starts Bo's adoption too late to finish, so at dawn Bo crowds Olive, and Nib and Oat are
   thin. Begun at 4:00 on 400 untended deals of the other two nights, it did better than nothing on
   184, and worse on 94, by up to six lambs. It did worse on none of 100 flocks' first nights. The
   page says "Wake her if you're stuck". Should she start an adoption that can't finish?
2. **The diary can announce an adoption that then fails.** In The rush with seed 99, do all that the
   advice says until 1:00 am, and then nothing. The diary says "Ivy now passes with Isla, even without
   bedding.", though Ivy's card says "for now". Isla nudges her away at 1:19, and she's bottle-fed.
   Of 1,000 advised nights, 2 had such an entry. Should the diary wait until the card says "accepts"?

### What I tried

All but the last of these were on the built site, in Chromium, and showed nothing else wrong.

- Touches of several widths on the bedding and bottles, in phone windows both ways up. A drop outside
  the shed, and turning the phone during a drag.
- Double presses on "On to autumn" and "Confirm" in eight windows, which sold and kept nothing.
- A flock's year with storage forbidden, storage cleared from another tab just before dawn, and Back
  to a title whose flock had moved on meanwhile.
- Shortcuts with the focus on the page and on the advice switch, the clock after the help and "Leave
  the shed?", sorting the flock book, and the record on the smallest phone.
- Through code that I didn't commit: 200 flocks for five years each, following the advice, and keeping
  and selling at random. Milk was short on 385 of those nights. No lamb was thin, none but the extras
  was bottle-fed, and each flock read back just as it was saved.
