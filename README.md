# Whose Lamb Is This

A game in a web page, about one night in a lambing shed. A ewe knows her lambs by smell and nudges
the rest away. Some ewes have more lambs than milk, and some have milk to spare. You have until dawn
to get every lamb to a ewe who'll keep it, and then you see the flock in summer.

    stet run --watch    # serves it at http://127.0.0.1:8080
    stet test
    stet prove
    stet release        # writes the site to site/dist

It's written in Stet, whose pages are experimental. It has only been tried in Chromium.

## How to play

Begin with "A quiet start", where the old shepherd points out each move. The other two nights deal a
new flock each time. A night takes three to five minutes, and you can work while it's paused.

- **Drag a ewe into a pen.** Lambs don't wander in or out, and her straw becomes bedding to lend.
- **Drag a lamb to a ewe.** For 30 minutes after giving birth, she learns any lamb that she licks.
- **Drag her bedding onto a lamb** if that window has shut. The borrowed smell fades, but her milk
  changes the lamb's own smell for good. A distant scent takes a second rub.
- **Bottles and the lamp** buy time for a lamb that has nowhere to go yet.

The color on a fleece is its smell, and the map shows what each ewe will accept. Click an animal, or
press Enter on it, for a card with its record and a button for each move. Press `?` for help.

Your best results are kept in the browser. A night that's under way is lost on a reload.

## The rules that it keeps

**A ewe goes by a lamb's present scent.** It's proved that she accepts a scent just when it's within
her tolerance of one that she learned. When she meets a lamb, she nudges it away just when its
present scent fails that test, and then it gets no milk. She learns only during her window, and no
move of yours changes what she knows or a lamb's own smell. That the shed brings the right ewe and
lamb together, and how bedding fades, are only tested.

**She never gives more milk than she has made.** That's proved for every udder. So is that all the
lambs together have sucked just what all the ewes have given, and that no ewe's lambs get more over
the summer than she makes. How fast she makes milk is only tested.

**A lamb's birth mother stays on its record.** It's proved that each lamb's record names the ewe that
the night's list of births gives it, that nothing changes that list or removes a lamb, and that the
summer flock names the same ewe.

**Only real adoptions last.** It's proved that no ewe raises a lamb whose own smell, without bedding,
she'd refuse at dawn. It's also proved that nursing never takes a lamb's smell further from the
ewe's. That it brings it closer, and how fast, is only tested.

Everything else is only tested: wandering, pens, bottles, weights, stars, the advice, and all that the
page draws or says. Following the advice brings every lamb through on each night that the tests deal,
but it isn't proved that every night can be won.

## Choices that the brief left open

- No lamb dies. One that goes short is thin or set back, and one that no ewe wants is bottle-fed.
- The first scent that a ewe learns is her own, from the birth, which is why her bedding works. Her
  own lambs are born smelling a little different, so she may refuse one that wanders off unlicked.
- During her window she turns no lamb away, but one that she doesn't know waits for milk until it's
  licked.
- At dawn a lamb stays with the ewe that it's beside, if she has milk and accepts its own smell. If
  not, it tries its birth mother, and then the other ewes. A ewe's lambs share her milk evenly.

## The code

It's all in site/src.

| | |
|-|-|
| The rules | scent, nose, udder, lamb, ewe, pens, chores, wandering, shed, nights, summer |
| The advice | matching, reception, advice |
| Layout and wording | floor, pieces, notes, words, descriptions, news, flock_book |
| The page's state | game, hand, screens |
| The views | app, the three screens, and the rest, most with a style sheet beside them |

The page uses Stet's look, icons, dialogs, toasts, shortcuts and data table. It leaves out
extra/sortable, since animals are dropped on places in an SVG picture and aren't put in order. It
leaves out `dialog.Sheet` for a phone's card, since that's modal and the shed has to stay in reach,
and tooltips, since a card says more and works by touch.
