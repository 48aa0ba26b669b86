# Reviews

## 2027-01-09, of 07ec805

One bug was found. Everything was tried on the built page, in Chromium.

### Bug: on a phone, the middle buttons on the bench ignore a tap

- **Input.** Make a first visit on a touch screen of 390 by 844. Do as the hint says: tap the middle of Mabel's "Mother" button, and then the middle of Albert's "Father" button.
- **The right answer.** Albert is chosen, the heading reads "Mabel × Albert", and "Sow 8 seeds" is enabled. The button is enabled and in plain sight, README.md says that the page fits a phone, and this is the first move of the game.
- **What it did.** The second tap does nothing. The heading stays "Now choose a father", and "Sow 8 seeds" stays disabled.

Four of the first screen's six buttons do this: Mabel's "Father", both of Albert's and Ivy's "Mother". At 390 wide, 70 to 80% of each is dead, though a strip at one side still works. It's the same at 360, 375 and 430 wide, and with a mouse. The middle of a button is dead from about 340 to 460 wide, and at 320 only other parts are.

It happens whenever the bench has three plants or fewer, so at the start of every game, and not with four or five. After a sowing, with a seedling in the second of three pots, a tap on the middle of its "Set aside" or its lens does nothing either.

To see it, send a real touch or click at that point, or ask `document.elementFromPoint` what's there. `tab.tap("Albert as father")` in a page test succeeds, so it doesn't show the bug.

### For the owner to decide

README.md names both of these gaps.

- **"Best carriers" can put the best carrier low.** A seedling with question marks is ranked by the least that it could hide. In the first year of the classic, one with "A7? C0/4?" reads "promises 13 or more" and comes after the gift's 31, though it may really promise 65. The ticket defines a promise by the copies that the plant does hide. This is README.md's open question.
- **A save that has lost a whole part gets no notice.** With its album set to null, or its game removed, the page opens without that part and says nothing. Two plants with one id are shown as two Alders. Only editing the save by hand was seen to cause these.

### What was tried, and held

- Twelve whole games of random moves, in the classic and six numbered gardens. About 18,000 tray cards, in all three orders, matched a model that was written apart from the code: their order, petals, fertility, chips, promise and drawn petals. Each show's points added up, and each plan opened within half a second.
- Double presses on Sow, Keep, Set aside, the lens, the show and Start over, with a mouse and on a phone on its side, and Enter pressed twice. Each made one move.
- Whether anything covers a control, in every room and in the close-up, the verdict and the offer of gardens, from 320 to 1280 wide. That found only the bug above.
- Reloads in mid-year, two tabs on one game, and a move in one tab while the other was asking a question.
- Full storage, which gave a notice and saved the game once there was room. A save that was cut short or blank, which gave a notice, and a spoiled order, which went back to "As sown".
- Garden numbers that were out of range, signed, padded, empty or very long.
- Two of README.md's limits, which did no harm here. A browser that was killed just after a sowing still had a save. A tab of the version from before numbered gardens showed the classic's wish in garden 27, but its move was refused with a notice, and the best scores were kept.
