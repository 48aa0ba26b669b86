# Reviews

## 2027-01-09, of 07ec805

One bug was found. Everything was tried on the built page, in Chromium.

### Bug: on a phone, the middle buttons on the bench ignore a tap

- **Input.** Make a first visit on a touch screen of 390 by 844. Do as the hint says: tap the middle of Mabel's "Mother" button, and then the middle of Albert's "Father" button.
- **The right answer.** Albert is chosen, the heading reads "Mabel × Albert", and "Sow 8 seeds" is enabled. The button is enabled and in plain sight, README.md says that the page fits a phone, and this is the first move of the game.
- **What it did.** The second tap does nothing. The heading stays "Now choose a father", and "Sow 8 seeds" stays disabled.

Four of the first screen's six buttons do this: Mabel's "Father", both of Albert's and Ivy's "Mother". At 390 wide, 70 to 80% of each is dead, though a strip at one side still works. It's the same at 360, 375 and 430 wide, and with a mouse. The middle of a button is dead from about 340 to 460 wide, and at 320 only other parts are.

It happens whenever the bench has three plants or fewer, so at the start of every game, and not with four or five. After a sowing, with a seedling in the second of three pots, a tap on the middle of its "Set aside" or its lens does nothing either.

To see it, send a real touch or click at that point, or ask `document.elementFromPoint` what's there. `tab.tap("Albert as father")` in a page test succeeds, so it doesn't show the bug.

### For the owner to decide

README.md names both of these gaps.

- **"Best carriers" can put the best carrier low.** A seedling with question marks is ranked by the least that it could hide. In the first year of the classic, one with "A7? C0/4?" reads "promises 13 or more" and comes after the gift's 31, though it may really promise 65. The ticket defines a promise by the copies that the plant does hide. This is README.md's open question.
- **A save that has lost a whole part gets no notice.** With its album set to null, or its game removed, the page opens without that part and says nothing. Two plants with one id are shown as two Alders. Only editing the save by hand was seen to cause these.

### What was tried, and held

- Twelve whole games of random moves, in the classic and six numbered gardens. About 18,000 tray cards, in all three orders, matched a model that was written apart from the code: their order, petals, fertility, chips, promise and drawn petals. Each show's points added up, and each plan opened within half a second.
- Double presses on Sow, Keep, Set aside, the lens, the show and Start over, with a mouse and on a phone on its side, and Enter pressed twice. Each made one move.
- Whether anything covers a control, in every room and in the close-up, the verdict and the offer of gardens, from 320 to 1280 wide. That found only the bug above.
- Reloads in mid-year, two tabs on one game, and a move in one tab while the other was asking a question.
- Full storage, which gave a notice and saved the game once there was room. A save that was cut short or blank, which gave a notice, and a spoiled order, which went back to "As sown".
- Garden numbers that were out of range, signed, padded, empty or very long.
- Two of README.md's limits, which did no harm here. A browser that was killed just after a sowing still had a save. A tab of the version from before numbered gardens showed the classic's wish in garden 27, but its move was refused with a notice, and the best scores were kept.

## 2027-01-09, a second review, of 61b152a

One more bug was found. It was tried on the built page, in Chromium. No code has changed since the review above, so its bug is still open too.

### Bug: on many phones, a late tap on "Open them now" holds the show, and the whole tray is lost

- **Input.** Make a first visit on a touch screen of 412 by 915, and sow Mabel × Albert. While the buds are opening, aim at the middle of "Open them now", and tap there 0.2 seconds after the last ring has opened by itself. A tap in time, followed by a second one 0.5 or 0.8 seconds later, does the same.
- **The right answer.** The buds are open, and it's still year 1, with nine plants to choose from and three looks. The player only asked to see the buds, and a show can't be undone. The page means to prevent just this: tray.stet says that "a late press on their button can't land on" the show's, and commit c4ac20b was made to "stop a late click from starting the show".
- **What it did.** The tap landed on "Go to the show", and the show was held with no question asked. The game went on to year 2 with 31 points and no rosette, and the eight seedlings and the gift were gone, also after a reload. In one run, three of those seedlings had 44 petals, and any of them would have won the rosette.

| Touch screen | How much of "Open them now" becomes "Go to the show" | A late tap on its middle |
|-|-:|-|
| Upright, 404 to 450 wide, which takes in 412, 414, 430 and 440 | 60% | holds the show |
| On its side, 667 by 375 and 720 by 360 | 80% | holds the show |
| Upright, 384 to 402 wide, which takes in 390 | 17 to 29% | misses it |
| 360, 375, 460, 640, 740, 768, 844, 1024, 1133 and 1180 wide | none | misses it |

A late click on the middle with a mouse did no harm at nine widths from 700 to 1920, and nor did a double tap within 0.3 seconds on a phone. The exact widths may depend on the font.

To see it, note the button's middle while the buds are opening, and send a real touch to that point afterward. The bug above can get in the way of choosing Albert, so the parents were chosen by script.

### For the owner to decide

- **Going back to the version from before numbered gardens loses their best scores, with no notice.** README.md names this limit for an old tab, and the review above saw no harm from it. That depends on which tab was loaded last. An old tab that was opened first has its move refused. But if the old version is loaded after the new one, as after a rollback, its first sowing drops garden 27's best score, and turns a game in garden 27 into the classic. Neither tab says so. The browser keeps a copy of the earlier text, under `journal.replaced`.

### What was tried, and held

- The head gardener's plan in all 1,000 gardens, as the page shows it, against a model that was written apart from the code: parents, inheritance, pots, lifespans, names, winners, chances, totals and the number of each organ drawn. The totals ran from 3,611 to 4,762, no two gardens had the same wishes, and each plan opened within 0.4 seconds. The gardens' digest also passed as JavaScript.
- Forty games of random moves, 400 years in all, against that model: each forecast's forms, petals, colors and odds, each show's points, the album, and each garden's best score, with reloads between some games. Of 15,000 deals of a gene, 50.04% gave the first copy. A forecast's rounded shares add up to 101 or 102% in about one cross in six.
- Sideways scrolling in every room and dialog of those games, at 335, 375, 720 and 1105 wide. There was none, apart from one pixel in the verdict at 335.
- Storage that the browser blocks, where the game went on with a notice. A tab that came back by the Back button, or from being frozen, caught up with another tab's moves.
- A year by keyboard alone, Escape in the verdict and both questions, forced colors, and turning a tablet with the close-up open. After Keep, the lens or Set aside, Tab starts again from the first card of the tray or the bench, which is slow but works.
