# The Endless Stair Town

An isometric town where pieces that seem to touch really do. You lay walkways, stairs, towers and channels, and the page finds the loops that can't exist and puts them to work: pilgrims climb forever, streams turn their own wheels, and residents walk downhill both ways.

It's a web page of HTML and SVG, written in Stet. Stet's pages are experimental, and this one has been tried only in Chromium.

    stet run --watch    # serves it at http://127.0.0.1:8080
    stet prove          # proves the claims
    stet test           # runs the tests, most of the page's in Chromium
    stet release        # writes the site to site/dist

## How to use it

- **Build.** Choose a piece and click a white dot, or build with the arrow keys. Gold sparks show where it will join. Drag to pan, or hold Shift with the arrow keys, and scroll or pinch to zoom. The **?** button lists the keys, and explains how to make a loop close.
- **Raise or lower** a structure that's a flight out, with the buttons or with U and D. To put the cursor on it, click one of its decks with any tool but the eraser.
- **Put the wheels to work.** Axles carry a wheel's drive to lifts, and residents ride those.
- **Take requests.** There are twelve, from one missing flight to two lifts that have only one wheel between them. Each has a tip, and a sketch of one answer, which is painted behind the real pieces.
- **Step aside** to see the town as it really stands. The false joins come apart, and the wheels, axles and lifts stop until you step back.
- **Make a print,** in one of three inks, to hang in the gallery or download as an SVG file. You can build on a print, which asks first, since it takes the place of your own town.

Towns, progress and prints are kept in the browser's own storage. Each town has its own Undo of 1,000 steps, which lasts until the page is reloaded or another tab changes that town. A browser that's killed can lose its last minute of saves. A save that can't be read is set aside without a word, and one such print hides all the prints, though only another version of the page or an edit by hand could write one.

## The rules, and how each is checked

The proofs cover what the page works out about a town, as far as the list of things to paint. The drawings themselves, the words and numbers on the page, and what a click or a key does are only tested, apart from the last two rules here. So is that nothing panics.

A *deck* is a floor of a piece, such as a tower's foot or its top. A *given* piece is one that came with a request. *From the front* is the usual view, and *from aside* is the view after Step aside.

**Ends join only when their grid positions and directions match exactly on the screen.**
- Proved: which ends each kind of piece has, and where they are. From the front, two ends join just when they're at the same spot on the screen, face each other, and carry the same thing: a path, water or drive. From aside, only those that really touch stay joined. Every join works both ways, and no end joins two others.
- Only tested: that each end is drawn where the grid says, and that a walkway or a channel has a wall just where it joins nothing.

**A loop powers a wheel only if its rises and falls fail to sum to zero.**
- Proved: a wheel counts as turning, once, just when a closed loop of joined pieces falls through it and never rises. Such a loop can't sum to zero. There's none from aside, or in a town whose joined ends all really touch. Only the wheels that count are animated.
- Only tested: that the animation does go round, and the right way, and where the water is drawn running. So is that each endless loop in the ledger is a shortest one, and never visits a deck twice.

**A lift runs, and anyone rides it, only while its works has a turning wheel for each of its lifts.** A *works* is the wheels, axles and lifts that are joined by drive.
- Proved: a lift counts as running, once, just when its works has at least as many turning wheels as lifts. An axle spins just when its works has a turning wheel. The order of building makes no difference, and nothing runs or spins from aside. Only the lifts that run and the axles that spin are animated.
- Proved: a resident rides a lift only if it runs, and the ride is level. No loop goes by a ride, and no path or stream leads into an axle.
- Only tested: that the animations do move, and what the ledger says of a stopped works. So is that a rider stands on the cage's floor, and in front of it, all through the ride.

**Walkers are always drawn in front of the surface they are using.**
- Proved: at every moment, from the front or from aside, the list of things to paint has every piece, and one walker for each walk. Each walker comes after the two pieces that their walk says they're using: the one underfoot, and the one across the nearest join.
- Only tested: that those really are the pieces under the walker's feet, and that the page and the prints paint in the list's order. So is that no tool paints a deck a second time, over its walkers.

**Residents get downhill walks in both directions.**
- Proved: a resident counts as walking downhill both ways just when neither way climbs, and each drops at least once. Everyone counts who can visit a house with no climb there or back, if that house can't be reached on the level. Nobody counts twice, or from aside, or in a town whose joined ends all really touch.
- Proved: every resident who can get to another house has a route there and back, from door to door, by the town's joins and running lifts.
- Only tested: that they visit the nearest such house, by a shortest way. So is that each house has its walker, who keeps to that route, and that pilgrims climb.

**Requests call for impossible arrangements, and are answered with their own pieces.**
- Proved: a request is met just when every line of its checklist is ticked, and never without an endless loop or a resident who walks downhill both ways. A given piece can't be erased. The longer ways round that are found for a request follow the town's joins, never climb, and never come to a deck twice.
- Proved: a line that begins "An endless stair" is ticked only if one loop climbs every given stair and tower, and one that begins "An endless stream" only if one loop falls through every given wheel and waterfall. The Mayor's knot needs a stair over every given bridge, and one stream that runs under them all and falls through every given wheel.
- Proved: the lines about given wheels, lifts and residents are ticked just when every one of those turns, runs or walks downhill both ways. In the last two requests, the residents' line also needs each to lose that walk without the given lifts, so it's never ticked while all of those are stopped.
- Only tested: that a line which begins "One endless loop through" needs a loop through the given pieces. Seven requests have such a line. So are the numbers of flights and the rest of what a line asks, and that the walks without the given lifts leave out just those lifts.
- Only tested: that a right answer ticks the lines about loops, as each request's sketch does. One can be overlooked where there are too many ways round, and the page then says so.
- Only tested: which lines each request has, when its seal is won, and that a structure which isn't joined to the given pieces ticks nothing. So is that nothing else on the page takes a given piece away.

**A move never breaks a join, and never shifts a piece outside the structure.**
- Proved: a piece's *structure* is that piece and just those that are joined to it, directly or through others. A move raises or lowers each of them by one flight, as asked, and changes nothing else. Every join is still there afterward, and no given piece moves. A move is refused just when the structure has a given piece, would crowd another piece or would go out of range, and the town is then as it was.
- Only tested: that the buttons and keys move the cursor's structure the right way. So are that the cursor stays on its piece, what's announced, and that one Undo puts the town back.

**A move changes a structure's height, and not its look.**
- Only tested, on generated towns: that every shape keeps its form and its color unless the move makes a new join, and that residents keep their clothes.

**Delete, Raise and Lower act just when the cursor can be seen, and a click changes only what it's aimed at.**
- Proved: a structure is raised or lowered only after a check has found that the cursor can be seen. A single piece is erased only after that same check, or after it has been found to be what the pointer is aimed at.
- Only tested, in Chromium: those two checks themselves, that a press does act when the cursor is seen, and that it's brought into sight when it isn't. So are the eraser's red mark, double clicks, and that no control covers another.

**A town isn't swept away, or a print taken down, without a yes.**
- Proved: "Build on" and "Take down" act only after a yes. "Clear the town", "Rebuild the old town" and "Start over" act only after a yes, or after a check has found none of the player's work in the town.
- Only tested: that nothing else wipes out a town or removes a print. So are that check itself, what the question says, and that a no changes nothing. Undo and Redo can replace a whole town, and don't ask.

It's also proved that a piece which fits an end, or stands alone, is refused just when the town is full or it would crowd another, as that's defined below. No deck is straight behind another piece's deck, and Undo has room for a step for each piece of a full town. A saved town is checked for its size and for crowding each time it's read. What Undo restores, the prints, saving, opening what was saved before there were lifts, the camera and what the pointer is aimed at are only tested.

Which wheels turn, what runs and spins, the residents' routes, structures and moves are also compared with slow, simple models, on generated towns. The painting order is read back from the stage, a print's preview and downloaded prints.

## Drive, works and lifts

- Drive is a third kind of end, which joins only drive. An axle has one on all four sides, and so has a lift's foot. A wheel has one on each side that its water doesn't use, as high as its lower end.
- An axle takes a walkway's room, and nobody walks on it. A lift has a tower's heights, room and path ends.
- Wheels, axles and lifts that are joined by drive are one *works*, even through a wheel or a lift that stands still. Its lifts run just when it has at least as many turning wheels as lifts, and its axles spin just when it has a turning wheel. Only its own stream turns a wheel.
- A running lift takes residents between its foot and its top, and the ride counts as one level step. A stopped lift is two landings with no way between them.
- Only residents ride. A way round that needs a ride is no loop, for the ledger, pilgrims, carpet or checklists.
- The ledger of a town with lifts counts those that run. For each works whose lifts are stopped, it says how many turning wheels it has and needs. A ring of axles isn't listed.
- A lift has one cage, which goes up and down every ten seconds while it runs, and otherwise rests at the foot. Residents wait for it, and may share it. A print of a town where anyone rides is posed halfway through a ride.
- A wheel or a lift that's built on a drive end has its lower end there. Up and Down then choose which way the wheel's water runs, and make no difference to the lift.
- The last three requests ask for every given wheel to turn and every given lift to run. In the last two, the residents' line is met just when every given house's resident walks downhill both ways, and wouldn't if the given lifts stood still. Every one of them has to depend on the given lifts, and the player's own lifts keep running.

## Raising and lowering

- The cursor's *structure* is its piece, and everything that's joined to that from the front, directly or through others, by path, water or drive. Joins at any end of a piece count, so a bridge takes both its path and its stream along, and a stopped lift both its landings.
- Raise and Lower move it straight up or down by one flight, with any tool in hand. A move never breaks a join, and never shifts a piece outside the structure. Ends that then meet are joined, and move together at the next press.
- A move changes height, and not looks. A house's colors and height, and a walkway's tree or lamp, go by its cell alone, so pieces straight above each other match. A tree or lamp gives way if both of the sides beside it are joined.
- A move is refused, and changes nothing, if the structure has a given piece, would crowd another piece, or would have a piece stand more than 9,999 flights from the ground. The page says which. So the player's own pieces can be moved only until they're joined to given ones, and no structure passes through another, even if one more flight would be clear again.
- Delete, Raise and Lower act just when the cursor can be *seen*: it's shown, from the front, and its middle is on the stage, inside the window, and under no tray of buttons. Messages don't hide it. Otherwise a press only brings it into sight, so that the next one acts. In an empty town nothing happens.
- To bring it into sight, the page steps back from aside, shows the whole town if the cursor is off the stage, scrolls to the stage, and pans the cursor clear of the trays. The same happens if a move, a click on a deck or a step by the keys puts the cursor where it can't be seen. While it can be seen, those leave the view as it is.
- The cursor stays on its piece and deck, also when a move is undone or redone in the same tab. Undo and Redo show the whole town if they bring a piece back off the stage, unless they only move the cursor's structure and the cursor can then be seen.
- Each move is saved, and one Undo puts the town back exactly as it was. A new loop or a fulfilled request is announced, as after building.

## Where the brief was silent

- A loop works only if it slopes one way all the way round. Water won't run uphill, so a loop that both rises and falls turns nothing, even if its sum isn't zero. The ledger lists it, and says why.
- A wheel drops its water by one flight, and three flights make a storey.
- For each fall that isn't yet on a listed loop, the ledger lists the shortest loop through it. A request is met by any way round that doesn't come to a deck twice, listed or not. The search for those stops after 20,000 steps, which a level square five pieces wide can use up, and the request then says so.
- A request is answered with the pieces that came with it, so a structure that isn't joined to them never ticks a line. A line that begins "An endless stair" counts only a loop that climbs every given stair and tower, and one that begins "An endless stream" only a loop that falls through every given wheel and waterfall. That same loop has to do the rest of what the line asks.
- The Mayor's knot needs one endless stair over both given bridges, and one endless stream that runs under both and falls through both given wheels.
- A line about residents is met just when the resident of every given house walks downhill both ways, whomever they visit. Other residents neither help nor hinder, though the ledger counts them.
- A seal that was won stays won. The checklist and the thanks go by the town as it stands, so a saved answer may have its seal and no thanks.
- A walk is downhill if it never climbs and drops at least once. The hump of a footbridge doesn't count.
- A resident visits the nearest house that needs no climb either way and can't be reached on the level. If there's none, they take the shortest way to the nearest house, whatever its slopes. So if a town's only two houses are on the same level stretch of an endless stair, their residents take the level way, unless the stairs are shorter, and the ledger says "0 of 2". Nobody walks past the door that they're bound for, so it takes a drop between the houses, on both sides of the loop, to make them count.
- Stairs join only at their foot and head, and a house only by the two doors that can be seen.
- A piece crowds another, and can't be built, if their middles are less than two thirds of a cell apart on the screen along both of the grid's directions. A stair's, a cascade's or a wheel's middle is halfway up its flight, and a tower, a waterfall or a lift has one at each storey from its foot to its top. So a path crosses water by a bridge.
- Only those middles count, so **one piece can still hide another's deck,** and whoever is on it, behind a cottage, a roof, a wheel or an arch. A house at (1, 1, 0) covers nearly all of a walkway at (0, 0, 0), and the roof of a four-storey tower at (9, 5, 0) covers the lower deck of one at (4, 0, 0). The brief speaks only of the surface that a walker is using, so that's allowed. A hidden deck joins and works as any other does. The eraser takes the piece that shows, and the cursor can reach the one behind.
- The eraser marks in red the piece that's under the mouse, however the view has moved, and a click takes just that one. Nothing is marked during a drag, from aside, or for a finger.
- "Clear the town", "Rebuild the old town" and "Start over" ask first, and the question says how long Undo lasts and that a print keeps the town. Cancel or Escape changes nothing. They don't ask where none of the player's work would go: when their own town is empty or has exactly the old town's pieces, in whatever order those were built, or a request's town has only its given ones. "Build on" always asks. So does "Take down", which then offers to put the print back.
- A double click does just what one click does if the first click puts another control under the pointer, as by opening or closing a dialog or scrolling the page, or if it's on a deck and moves the view. A click is part of a double click if it comes within half a second of the last, on nearly the same spot, or if the browser counts it so for a mouse. Otherwise two quick clicks count as two, on the town or on a button.
- From aside, the ledger says that loops are gone only until the player steps back, if a loop that it lists from the front has come apart.
- A print's caption calls a town possible only if every loop in it sums to zero.
- On any screen from 320 × 568 up, held either way, no control covers another, and no message is cut off. Held sideways, the stage is at least half as tall as the screen, and in a window of 560 pixels' height or less the tools stand beside it. A passing notice, such as that a print was hung, floats over a clear part of the stage, but can lie over a control once the page is scrolled, or in Prints.
- A town has at most 250 pieces, to keep it quick.

## The code

| In site/src | What it has |
|-|-|
| rules/ | The grid, the pieces, joins, loops, power, errands, the painting order and the requests. Most of the claims are here, and there are no vars or views. |
| art/ | Plain functions that turn a town into shapes, for both the page and the prints, and the claims about the scene. |
| old_saves/ | What the page saved before it had lifts, for career.tests. |
| views/ | The markup. Its styles are in site/styles. |
| The files beside app.stet | The page's state: the open town, the tool, the cursor, the camera and so on. layout.stet asks the browser where it has put things. |

It uses Stet's look, icons, tabs, dialog, toasts, tooltips and shortcuts, with extra/gestures and extra/undo. It leaves out extra/zoomable, since the town has no edges, and a double click and the arrow keys are needed for building.
