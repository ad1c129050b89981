# The Endless Stair Town

This is a building toy for the browser: an isometric town where pieces that seem to touch really do. You lay walkways, stairs, towers and channels, and the page finds the loops that can't exist and puts them to work. Pilgrims climb forever, streams turn their own wheels, and residents walk downhill both ways.

## Run it

The page is HTML and SVG, written in Stet. Run the first of these commands in this folder, and open http://127.0.0.1:8080.

    stet run --watch    # serves the page
    stet prove          # proves the claims
    stet test           # runs the tests, most of the page's in Chromium
    stet release        # writes the site to site/dist

## Build your first endless stair

A first visit shows the old town. Click **Clear the town**, and then press these keys, one row after another. The key 1 chooses the walkway, 2 chooses the stair, and each arrow builds one piece.

| Press | What it builds |
|-|-|
| 1 → | A walkway appears, with the cursor on it. |
| 2 → → | Two stairs climb to the south-east. |
| 1 → ↓ ↓ ↓ | Four walkways turn the corner, and run south-west. |
| 2 ← | A third stair climbs to the north-west. |
| 1 ← ↑ | Two walkways close the ring. |

The page says "Endless stair. Climbs 3 flights on every lap.", and three pilgrims set off. It works because three flights up looks the same as one cell north-east and one north-west, so the last walkway seems to touch the first. Click **Step aside** to see the town as it really stands, with that join apart.

There is more to try from here.

- To build with a mouse or a finger, choose a piece and click a white dot. Gold sparks show where it will join.
- Drag to pan, or hold Shift with the arrow keys, and scroll or pinch to zoom. The **?** button lists all the keys.
- If two ends are a flight out, click a deck with any tool but the eraser, and then **Raise** or **Lower** it, or press U or D.
- **Requests** has twelve puzzles. Each has a tip, and a sketch of one answer, which is painted behind the real pieces.
- **Make a print** pictures the town in one of three inks, to hang in Prints or download as an SVG file. You can build on a print later, in place of your own town.

## The rules: what is proved, and what is only tested

A rule that's marked **Proved** holds for every town. **Every other rule is only tested.** The proofs mostly cover what the page works out about a town, as far as the list of things to paint. The drawings, the words and numbers on the page, the camera, saving, prints and most of what a click or a key does are only tested, and so is that nothing panics.

The tests compare wheels, lifts, axles, routes, structures and moves with slow, simple models, on generated towns. They also read the painting order back from the stage, a print's preview and downloaded prints.

A *deck* is a floor of a piece, such as a tower's foot or its top. A *flight* is what a stair climbs, and three flights make a storey. A *given* piece is one that came with a request. *From the front* is the usual view, and *from aside* is the view after Step aside.

### Ends and joins

- **Proved:** Which ends each kind of piece has, and where they are. Stairs join only at their foot and head, and a house only by the two doors that can be seen. A wheel drops its water by one flight. A lift has a tower's heights and path ends. An axle and a lift's foot have an end for drive on all four sides, and a wheel has one on each side that its water doesn't use, as high as its lower end.
- **Proved:** From the front, two ends join just when they're at exactly the same spot on the screen, face each other, and carry the same thing: a path, water or drive. From aside, only those that really touch stay joined. Every join works both ways, and no end joins two others.
- Each end is drawn where the grid says, and a walkway or a channel has a wall just where it joins nothing.
- A wheel or a lift that's built on a drive end has its lower end there. Up and Down then choose which way the wheel's water runs, and make no difference to the lift.

### Room to build

- **Proved:** A piece that fits an end, or stands alone, is refused just when the town is full or the piece would *crowd* another. Two pieces crowd if their middles are less than two thirds of a cell apart on the screen, along both of the grid's directions. A stair's, a cascade's or a wheel's middle is halfway up its flight. A tower, a waterfall or a lift has one at each storey from its foot to its top, and an axle takes a walkway's room.
- **Proved:** No deck is straight behind another piece's deck. So a path needs a bridge to cross water.

### Loops and wheels

A loop works only if it slopes one way all the way round. Water won't run uphill, so a loop that both rises and falls turns nothing, even if its sum isn't zero.

- **Proved:** A wheel counts as turning, once, just when a closed loop of joined pieces falls through it and never rises. Such a loop can't sum to zero, and there's none from aside, or in a town whose joined ends all really touch. Only the wheels that count are animated.
- Those wheels do go round, and the right way. Only its own stream turns a wheel, and water is drawn running on the endless streams. Pilgrims climb the endless stairs.
- For each fall that isn't yet on a listed loop, the ledger lists the shortest loop through it, which never visits a deck twice. It lists a loop that doesn't work too, and says why. A ring of axles isn't listed.
- From aside, if a listed loop has come apart, the ledger says that loops are gone only until the player steps back.

### Axles and lifts

A *works* is the wheels, axles and lifts that are joined by drive, even through a wheel or a lift that stands still.

- **Proved:** A lift counts as running, once, just when its works has at least as many turning wheels as lifts. An axle spins just when its works has a turning wheel. The order of building makes no difference, and nothing runs or spins from aside. Only the lifts that run and the axles that spin are animated.
- **Proved:** A resident rides a lift only if it runs, and the ride is level. So a stopped lift is two landings with no way between them. No path or stream leads into an axle.
- **Proved:** No loop goes by a ride, so a way round that needs one is no loop for the ledger or a checklist.
- Such a way gets no pilgrims or carpet. Only residents ride, between a lift's foot and its top, and a ride counts as one step of their walk. They wait for the cage, and may share it. A rider stands on its floor, and in front of it, all the way.
- Spinning axles do move. A lift's one cage goes up and down every ten seconds while it runs, and otherwise rests at the foot.
- The ledger of a town with lifts counts those that run. For each works whose lifts are stopped, it says how many turning wheels it has and needs.

### Residents

A walk is *downhill* if it never climbs, and drops at least once. The hump of a footbridge doesn't count.

- **Proved:** A resident counts as walking downhill both ways just when both ways are downhill. Everyone counts who can visit a house with no climb there or back, if that house can't be reached on the level. Nobody counts twice, or from aside, or in a town whose joined ends all really touch.
- **Proved:** Every resident who can get to another house has a route there and back, from door to door, by the town's joins and running lifts.
- A resident visits the nearest house that needs no climb either way and can't be reached on the level, by a shortest way. If there's none, they take the shortest way to the nearest house, whatever its slopes. Each house has its walker, who keeps to that route.
- Nobody walks past the door that they're bound for, so two houses on an endless stair need a drop between them on both sides. If a town's only two are on the same level stretch, their residents take the level way, unless the stairs are shorter, and the ledger says "0 of 2".

### Walkers are drawn in front of what they walk on

- **Proved:** At every moment, from the front or from aside, the list of things to paint has every piece, and one walker for each walk. Each walker comes after the two pieces that their walk says they're using: the one underfoot, and the one across the nearest join.
- Those really are the pieces under the walker's feet, and the page and the prints paint in the list's order. No tool paints a deck a second time, over its walkers.

### Requests

- **Proved:** A request is met just when every line of its checklist is ticked, and never without an endless loop or a resident who walks downhill both ways. A given piece can't be erased.
- **Proved:** A line that begins "An endless stair" is ticked only if one loop climbs every given stair and tower, and one that begins "An endless stream" only if one loop falls through every given wheel and waterfall. The Mayor's knot needs one endless stair over every given bridge, and one endless stream that runs under them all and falls through every given wheel.
- **Proved:** The lines about given wheels, lifts and residents are ticked just when every one of those turns, runs or walks downhill both ways. It doesn't matter whom they visit, and other residents neither help nor hinder. In the last two requests, each given resident also has to lose that walk without the given lifts, so that line is never ticked while all of those are stopped.
- **Proved:** The longer ways round that are found for a request follow the town's joins, never climb, and never come to a deck twice.
- Any such way round can answer a request, whether or not the ledger lists it. That a right answer does tick the lines about loops, as each sketch does, is only tested.
- A line that begins "One endless loop through" needs one loop through the given pieces. Seven requests have such a line. The loop that a line is about has to do the rest of what it asks too, such as its number of flights.
- Which lines each request has is only tested. The last three ask for every given wheel to turn and every given lift to run. The walks without the given lifts leave out just those, so the player's own lifts keep running.
- A structure that isn't joined to the given pieces ticks nothing, though the ledger counts its residents. Nothing else on the page takes a given piece away.
- A seal is won when its request is met, and stays won. The checklist and the thanks go by the town as it stands, so a saved answer may have its seal and no thanks.

### Raising and lowering

- **Proved:** A piece's *structure* is that piece and just those that are joined to it from the front, directly or through others. A join at any end counts, so a bridge takes both its path and its stream along, and a stopped lift both its landings.
- **Proved:** A move raises or lowers each piece of a structure by one flight, as asked, and changes nothing else. Every join is still there afterward, and no given piece moves.
- **Proved:** A move is refused just when the structure has a given piece, would crowd another piece, or would have a piece stand more than 9,999 flights from the ground. The town is then as it was. So the player's pieces can be moved only until they're joined to given ones, and no structure passes through another, even if one more flight would be clear again.
- Raise and Lower move the cursor's structure the right way, with any tool in hand, or say why they can't. The cursor stays on its piece and deck. Ends that then meet are joined, and move together at the next press.
- Each move is saved, and one Undo puts the town back exactly. A new loop or a fulfilled request is announced, as after building.
- A move changes height, and not looks. Residents keep their clothes, and every shape keeps its form and color unless the move makes a new join. A house's colors and height, and a walkway's tree or lamp, go by its cell alone, so pieces straight above each other match. A tree or lamp gives way if both of the sides beside it are joined.

### The cursor and the view

The cursor can be *seen* if it's shown, from the front, and its middle is on the stage, inside the window, and under no tray of buttons. Messages don't hide it.

- **Proved:** A structure is raised or lowered only after a check has found that the cursor can be seen. A single piece is erased only after that same check, or after another has found it to be what the pointer is aimed at. The two checks themselves are only tested.
- Delete, Raise and Lower do act when the cursor can be seen. Otherwise a press only brings it into sight, so that the next one acts. In an empty town Raise and Lower do nothing, and Delete only steps back from aside.
- To bring the cursor into sight, the page steps back from aside, shows the whole town if the cursor is off the stage, scrolls to the stage, and pans the cursor clear of the trays. It does so too if a move, a click on a deck or a step by the keys puts the cursor where it can't be seen. Otherwise those leave the view as it is.
- The cursor stays on its piece and deck when a move is undone or redone in the same tab. Undo and Redo show the whole town if they bring a piece back off the stage, unless they only move the cursor's structure and the cursor can then be seen.

### Clicks

- A click changes only what it's aimed at. The eraser marks in red the piece that shows under the mouse, however the view has moved, and a click takes just that one. Nothing is marked during a drag, from aside, or for a finger.
- A double click does just what one click does if the first click puts another control under the pointer, as by opening or closing a dialog or scrolling the page, or if it's on a deck and moves the view. Otherwise two quick clicks count as two, on the town or on a button.
- A click is part of a double click if it comes within half a second of the last, on nearly the same spot, or if the browser counts it so for a mouse.

### Asking first

- **Proved:** "Build on" and "Take down" act only after a yes. "Clear the town", "Rebuild the old town" and "Start over" act only after a yes, or after a check has found none of the player's work in the town.
- That check is only tested. Those three don't ask if the player's own town is empty or has exactly the old town's pieces, in whatever order those were built, or if a request's town has only its given ones.
- Before a town goes, the question says how long Undo lasts, and that a print keeps the town. Cancel or Escape changes nothing. After "Take down", the page offers to put the print back.
- Nothing else wipes out a town at one stroke, or removes a print. Undo and Redo can replace a whole town, and don't ask.

### Saves, Undo and prints

- **Proved:** Undo has room for a step for each piece of a full town. What it restores is only tested.
- Towns, progress and prints are kept in the browser's own storage, and each town has its own Undo. A saved town is checked for its size and for crowding each time it's read. What earlier versions of the page saved still opens.
- A print's caption calls a town possible only if every loop in it sums to zero. A print of a town where anyone rides is posed halfway through a ride.

### Screens

- On any screen from 320 × 568 up, held either way, no control covers another, and no message is cut off.
- Held sideways, the stage is at least half as tall as the screen, and in a window of 560 pixels' height or less the tools stand beside it.
- A passing notice, such as that a print was hung, floats over a clear part of the stage.

## Limits

**Building**
- A town has at most 250 pieces, to keep it quick.
- One piece can hide another's deck, and whoever is on it, behind a cottage, a roof, a wheel or an arch, since only middles count for crowding. A house at (1, 1, 0) covers nearly all of a walkway at (0, 0, 0). The hidden deck joins and works as any other does, and the cursor can reach it.
- A click on a house can choose a deck that it hides.
- "Nearly…" is also said where Raise or Lower can't help, as when both ends belong to one structure.

**Loops**
- Which loops the ledger lists, and so a print's caption, can depend on the order of building.
- A print calls a town possible if its only impossible ring is closed by a lift.
- A request's search for ways round stops after 20,000 steps, which a level square five pieces wide can use up. A right answer can then be overlooked, and the request says so.

**Losing work**
- A town's Undo has 1,000 steps, and lasts until the page is reloaded or another tab changes that town.
- A held Delete empties a town, and each repeat of a held key is a step of Undo.
- A browser that's killed can lose its last minute of saves.
- A save that can't be read is set aside without a word, and one such print hides all the prints. Only another version of the page, or an edit by hand, could write one.

**Browsers**
- Stet's pages are experimental, and this one has been tried only in Chromium.
- A notice can lie over a control once the page is scrolled, or in Prints.

## The code

| In site/src | What it has |
|-|-|
| rules/ | The grid, pieces, joins, loops, power, errands, painting order and requests. Most of the claims are here, and there are no vars or views. |
| art/ | Plain functions that turn a town into shapes, for both the page and the prints, and the claims about the scene. |
| views/ | The markup. Its styles are in site/styles. |
| app.stet | The page's frame, and the claims about what a click or a key may do. |
| workshop.stet | The open town, and its storage. edits.stet and sweeping.stet change it, by way of Undo in history.stet. |
| presses.stet, pointing.stet | What a press does at the cursor, and what a click does on the stage. double_clicks.stet says which clicks are ignored. |
| camera.stet | How the picture falls in the window, which layout.stet measures and viewport.stet describes. |
| The other files | The rest of the page's state, such as the tool, the cursor and the remark. |
| old_saves/ | Saves from an earlier version, for career.tests. |

A file's tests are beside it. Four subjects cut across files, and have their own: seeing.tests, shifting.tests, erasing.tests and screens.tests. Page tests share helpers.tests, and the sample towns in rules/samples.tests.

The page uses Stet's look, icons, tabs, dialog, toasts, tooltips and shortcuts, with extra/gestures and extra/undo. It leaves out extra/zoomable, since the town has no edges, and a double click and the arrow keys are needed for building.
