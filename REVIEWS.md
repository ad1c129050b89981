# Reviews

## 2027-01-09, after Raise and Lower (3e6a9c2)

I drove the built page in Chromium, by mouse, keys and touch. I tried all twelve requests' plans, odd titles in downloaded prints, keys behind the print dialog, two tabs, Back after another tab's edit, full storage, damaged saves, towns of 249 pieces (about 0.3 s a move) and 30 prints of one (8 s to open Prints). On 146 generated towns, 2,044 presses of U and D, their Undos, and the counts of wheels, lifts and residents all agreed with a model that I wrote separately. I found no fault in a proved rule. I didn't try killing the browser.

### Bugs

Both use the town of the ticket's case 1: the shaft, and a lift at (7, -2, 0).

**1. Raise, Lower and Delete act on a cursor that can't be seen.**
- Input: on a touch screen of 390 × 664, tap the lift's top. Scroll the page down toward the ledger, until Raise and Lower are at the top of the screen and the town is out of sight. Tap Lower.
- Right answer: the cursor is shown and nothing moves. The ticket and README.md both say "If the cursor can't be seen, a press only shows it", and the ticket adds "as Delete does".
- What it did: it moved the lift to (7, -2, -1) and saved that, with the cursor still about 180 pixels above the screen.
- Delete loses a piece in the same way. In a window of 800 × 600, click the axle at (3, -2, -1), scroll to the bottom of the page, and press Delete. A piece is erased with the whole stage out of sight, and the page stays where it is. It also erases under the buttons: in the old town at 1280 × 800, zoom out once, click the channel at (0, -1, 0), drag until the tray with Raise and Lower hides the whole cursor, and press Delete. Undo mends each of these, if the player notices before a reload.

**2. Raise and Lower ignore a cursor that's in plain view near the side of the stage, and throw the zoom away.**
- Input: in a window of 1920 × 1080, click the lift's foot, click Zoom in once, and click Lower. The whole cursor is on the stage, with its middle about 145 pixels from the right edge.
- Right answer: the lift goes to (7, -2, -1) and runs. Each press moves the structure, unless the cursor can't be seen.
- What it did: nothing moved, the page said "On a lift.", and the view jumped back to the whole town. Clicking that same deck after one Zoom in also undoes the zoom.

### For the owner to decide

README.md names or allows each of these. I tried them, and they could hurt a player.

- **A structure can't be moved once it touches a request's given pieces** (the first question in README.md). Anything that's built on a given piece's white dot is joined to it, so Raise and Lower help only with what was built apart. In The Miller's Thirst, one channel built on the given stream is refused a Raise.
- **"Nearly" can suggest a move that's then refused** (the second question). With a stair at (1, 0, 2) that climbs south-east, build a walkway at (0, 0, 0). The page says "Nearly. This is 2 flights too low to join." Raise then says "Something is in the way", and that's the very stair that it should join.
- **A cleared town can be lost while the page is still open.** The question promises "Undo brings your town back until you close or reload the page", but Undo has 1,000 steps, and a key that's held down makes one with each repeat. I cleared a town, built one walkway and sent 1,010 repeats of U. Undo stopped at that walkway, and the town was gone.
- **A right answer can be refused.** Take the plan of The Rival Belfries with one more walkway at (3, 1, 12), which is fulfilled. Add a square of walkways from (10, 1, 26) to (14, 5, 26), and it no longer is. The page does say that there are too many ways round.
- **A save that can't be read vanishes without a word.** A town that was cut short opened as the old town, and one bad print hid the good one beside it. The old text stays in storage, under `town.unread` and `prints.unread`, but the page offers no way back to it.
- **A click on a house can choose a deck that it hides.** With a house at (1, 1, 0) and a walkway at (0, 0, 0), click the house's wall over the walkway's middle, and press U. The walkway moves, and the house doesn't.
- **An impossible triangle can be captioned as possible.** Build Three Right Angles in your own town, with a lift for its tower. The print says "A town that is, regrettably, possible", since a way round by a lift is no loop.

## 2027-01-09, a second look at the same code (cb4469d)

I drove the released page in Chromium, and looked where the review above didn't. I tried screens from 320 pixels wide to phones held sideways, double clicks, a pinch, a drag that leaves the stage, a pointer that rests while the view moves, Caps Lock and Cyrillic keys, keys in the Light menu, blocked storage, six prints taken down and put back, and killing the browser. Four requests with 249 pieces took under 0.3 s an edit. On 477 generated answers to the twelve requests, all 994 checklist lines agreed with a model that I wrote separately. I found no fault in a proved rule. I didn't try another browser, a real phone, or a real right-click menu.

### Bugs

All three start from the old town, on a first visit. Undo mends each wrong change, if the player notices before a reload.

**1. On a phone held sideways, Raise and Lower cover Up and Down, so a tap there moves the town.**
- Input: on a touch screen of 863 × 360, choose Stair, and tap the walkway at (3, -4, -1). Then try to choose Down.
- Right answer: Up and Down can be seen and tapped. The ticket asks for buttons "that also work on a phone", and its case 7 wants them to "cover no other control", though it names only a width of 390.
- What it did: Raise and Lower hid every pixel of Up and Down, so a finger can't turn a stair, tower, cascade, waterfall, wheel or lift the other way. A tap on Down's place lowered all 45 pieces, and saved that. The same tap lowers the town at 915 × 356 and 932 × 380. At 844 × 340 and 915 × 412, Down isn't covered.
- At 863 × 360 the messages are cut off too. In The Missing Flight, tap Lower twice. The refusal is a narrow column that hides most of the town, and can be read only as far as "Part of this structure came with the".

**2. A double click on Cancel erases a piece behind the question.**
- Input: in a window of 1280 × 800, choose Erase, and click the walkway at (3, -4, -1), so that there's work to ask about. Click "Clear the town", and double-click the middle of Cancel, with 120 ms between the clicks.
- Right answer: the town is as it was. README.md says "Cancel or Escape changes nothing".
- What it did: it erased the stair at (7, 0, 7) and saved that, with no message. An endless stair was broken, and 0 of 4 residents walked downhill both ways. A piece goes at 1440 × 900 and 1920 × 1080 too. With Walkway in hand, a double click on the help's Close, or on Cancel in "Make a print", builds a stray walkway.

**3. After the view moves, the eraser marks one piece and takes another.**
- Input: in a window of 1280 × 800, choose Erase, and point at the middle of the walkway at (3, -4, -1), which turns red. Press the minus key to zoom out, wait a second, and click without moving the mouse.
- Right answer: the red piece is the one that a click takes, since that's all that the mark is for.
- What it did: (3, -4, -1) stayed red, and the click erased the walkway at (2, -4, -1). After Shift and the right arrow, the red piece isn't erased either. And after a click that steps back from aside, a second click on the same spot can erase a piece while nothing is red.

### For the owner to decide

README.md names or allows each of these. I tried them, and they could hurt a player.

- **A second tab breaks the question's promise.** It says "Undo brings your town back until you close or reload the page". Clear a town, and build one walkway in another tab. Undo is then disabled in the first tab. Once I'd built a piece there too, no Undo in either tab brought the town back.
- **Holding Delete wipes a town with no question.** After each piece the cursor jumps to the newest one, however far off, and the next repeat erases that. Sixty repeats, or about two seconds, emptied a town of 44 pieces. Only Undo can bring it back, and only until a reload.
- **"Nearly… 1 flight too low" is also said where Raise can never help.** Build the given pieces of The Missing Flight in your own town, and put a walkway in the gap. Raise then lifts the whole ring, gap and all, and says nothing. That holds for any loop that's built in one run, yet the help offers Raise and Lower "for ends that only nearly meet".
- **A killed browser loses what the page has called kept.** I hung a print and erased a piece. With a kill two seconds later both were lost, and with one after eight seconds both were kept.
