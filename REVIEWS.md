# Reviews

## 2027-01-09, of commit 3ac94ef

I found one small bug, in the advice, and no break of SPEC.md's three rules.

### Bug: the advice gives bottles to a flock's extra lambs

**Input.** Play year 1 of the flock with seed 35, `Flock(35)`, doing all that the advice says in each
minute before the next. Keep May and Tam, and sell none. Year 2 then has 21 lambs and milk for 19.
Play it in the same way.

**The right answer.** The two extra lambs get no bottle. README.md says that when lambs outnumber the
flock's milk, the advice has the extra ones under the lamp by dawn, "and gives them none of the
night's bottles".

**What it did.** At 12:13 am the page said "Rye's belly is all but empty. Drag a bottle over.", and at
12:33 am it said the same of Zip. Those two are the extras. They're the only lambs that didn't
thrive, and the flock book says of each "No ewe who'd have it had room."

**How often.** I played flocks 0 to 99 for five years each in that way, keeping two lambs at random.
On 71 of the 190 nights that were short of milk, the advice gave a bottle to a lamb that ended up
bottle-fed, and on some it gave them all four. On 9 of those 71, the bottles ran out and a lamb that
a ewe did raise was set back.

### For the owner to decide

README.md allows each of these, or is silent on it.

1. **A card can say "accepts", and not "for now", of a lamb that she's about to refuse.** In "A quiet
   start", pen Peggy and Isla at midnight, and rub Gus with Peggy's bedding at 12:30. From 12:35 his
   card says that Isla "accepts" him. With no further move, she nudges him away from 1:12 until 1:37,
   as the bedding fades. Should a lamb in another ewe's bedding be "for now"?
2. **A ewe's own bedding can undo an adoption that had held.** In The rush with seed 15, follow the
   advice until 3:20 am, and then pen Hattie if she isn't penned. Left alone, Wren thrives with her.
   Rub Wren with Hattie's bedding at 4:40, and it's bottle-fed. 24 of 300 deals had a lamb that its
   ewe would lose by such a rub. Nothing warns of it before the rub.
3. **A card says that she's learning a smell when she has no time to finish.** In "A quiet start",
   pen Peggy and Isla at midnight, and carry Gus to Peggy at 12:30. At 12:31 and 12:32 his card says
   "Peggy is licking it, and learning its smell.", above her verdict, "refuses". At 12:33 she nudges
   him away.
4. **Two tabs can both be told that their dawn counted.** When a script brought two windows to dawn
   at the same instant, that happened 15 times in 15, and one year was kept. The last ticket leaves
   this limit as it is, and a person is unlikely to meet it.

### What I tried

All but the last of these were on the built site, in Chromium.

- The proved rules as the page runs them. In 40 nights of mixed advice and random moves, every udder,
  belly, named smell, birth mother and bottle count on the page matched the rules run outside it.
- Filling a bottle, pressing it twice, and reloading afterward. Dragging, and the shortcuts.
- A flock through five years, and a dawn and an autumn with storage full. The page said that it
  couldn't save, and kept those years once there was room.
- A saved flock that was cut short or edited. One with a ewe from nowhere, three kept lambs or a
  sixth year is unreadable. One with edited milk, or with a sold ewe still in it, opens.
- Double presses on "Start a new flock" and "See them in summer", in eight windows from 320 by 568
  to 1920 by 1080. Nothing was lost.
- Every animal's card in four upright windows, with 6, 7, 9 and 10 ewes. None covered its animal.
  Thirty lambs on Hurry, with the advice on, kept pace.
- Through tests that I didn't commit: the advice won all of 900 single nights for a player who pauses
  for it, and never went round in circles there, after random play or on 500 flock nights. "Can
  learn" always came true beside a penned ewe. In 300 Full moons left alone, no stray crowded a ewe
  that it could have avoided.
