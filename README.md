# The Endless Stair Town

An isometric town where pieces that seem to touch really do. You lay walkways, stairs, towers and channels, and the page finds the loops that can't exist and puts them to work: pilgrims climb forever, streams turn their own wheels, and residents walk downhill both ways.

It's a web page of HTML and SVG, written in Stet. Stet's pages are experimental, and this one has been tried only in Chromium.

    stet run --watch    # serves it at http://127.0.0.1:8080
    stet prove          # proves the claims
    stet test           # runs the tests, some of them in Chromium
    stet release        # writes the site to site/dist

## Questions for the owner

- **Should Raise and Lower move a structure that has a request's given pieces in it?** The ticket says that they work in requests, and that each press moves the structure. But a request's town always keeps its given pieces as they came, so that press is refused, and says why. The player's own pieces can be moved until they're joined to given ones.
- **Should a structure be able to pass through another?** No piece may crowd another, so a press that would make one do so is refused, and says why. That holds even if one more flight would be clear again.

## How to use it

- **Build.** Choose a piece and click a white dot, or build with the arrow keys. Gold sparks show where it will join. Drag to pan, or hold Shift with the arrow keys, and scroll or pinch to zoom. The **?** button lists the keys, and explains how to make a loop close.
- **Raise or lower** a structure that's a flight out, with the buttons or with U and D. To put the cursor on it, click one of its decks with any tool but the eraser.
- **Put the wheels to work.** Axles carry a wheel's drive to lifts, and residents ride those.
- **Take requests.** There are twelve, from one missing flight to two lifts that have only one wheel between them. Each has a tip, and a sketch of one answer, which is painted behind the real pieces.
- **Step aside** to see the town as it really stands. The false joins come apart, and the wheels, axles and lifts stop until you step back.
- **Make a print,** in one of three inks, to hang in the gallery or download as an SVG file. You can build on a print, which asks first, since it takes the place of your own town.

Towns, progress and prints are kept in the browser's own storage. Each town has its own Undo of 1,000 steps, which lasts until the page is reloaded or another tab changes that town. A browser that's killed can lose its last minute of saves. A save that can't be read is set aside without a word, and one such print hides all the prints, though only another version of the page or an edit by hand could write one.

## The rules, and how each is checked

The proofs are about calls that return, so it's only tested that nothing panics. They reach as far as the *scene*, which is the list of layers and figures to paint. None covers the shapes themselves or the SVG of the page or of a print, and the only ones that cover the page's handlers are about sweeping a town away and taking a print down.

**Ends join only when their grid positions and directions match exactly on the screen.**
- Proved: which ends each kind of piece has, and where they are. Two ends meet just when one is straight behind the other, they face each other, and both carry the same thing: a path, water or drive. Seen from the front, the town has a join for every two ends that meet, and for no others. From aside, it keeps just those that really touch. Every join works both ways, and no end of a town joins two others.
- Only tested: that each end is drawn where the grid says, and that a walkway or a channel has a wall just where it joins nothing.

**A loop powers a wheel only if its rises and falls fail to sum to zero.**
- Proved: a wheel is counted as turning only if a closed loop of joined pieces falls through it, never rises, and so doesn't sum to zero. Every wheel on such a loop is counted, once. There's no such loop from aside, or in a town whose joins are all really level. The scene draws each counted wheel as it is at that moment, and every other wheel as it was at the start.
- Only tested: that a counted wheel's drawing does go round, and the right way, and that the page shows this, in a town with one powered wheel and three idle ones. So is where the water is drawn running, and that each listed endless loop is a shortest one and never visits a deck twice. Which wheels turn is also compared with a plain flood fill, on generated towns.

**A lift runs, and anyone rides it, only while its works has a turning wheel for each of its lifts.**
- Proved: a lift is counted as running, once, just when the pieces that drive joins it to have at least as many turning wheels as lifts. An axle is counted as spinning just when they have a turning wheel. Both go by the joins alone, and not by the order of building. Nothing runs or spins from aside, or without a turning wheel.
- Proved: a resident's route goes between a lift's foot and its top only if that lift runs, and that step is level. The steps that loops are made of never do. No step leads from a path or from water into drive. The scene draws each cog and cage as it is at that moment if it's counted, and otherwise as it was at the start.
- Only tested: that those drawings do move, and what the ledger says of a stopped works. So is that a rider stands on the cage's floor and is painted after it all through the ride, which is also read back from the stage, a preview and a print. What runs and spins is compared with a slow model too, on generated towns in shuffled orders.

**Walkers are always drawn in front of the surface they are using.**
- Each stretch of a walk names two pieces: the one underfoot, and the one across the nearest join.
- Proved: at every moment, from the front or from aside, the scene draws every piece and the walker of every walk, and no other walker. Each one stands where a walk has got to, and comes after every layer of the two pieces that are named there.
- Only tested: that those really are the pieces under the walker's feet, on every request's plan and on generated towns. So is the order of the SVG, which is read back from downloaded prints, from a print's preview, and from the stage, also after an edit and from aside. So is that no tool paints a deck a second time, over its walkers.

**Residents get downhill walks in both directions.**
- Proved: a resident is counted just when neither way has a step that climbs, and each has one that drops. Everyone is counted who has another house that needs no climb either way and can't be reached on the level. Nobody is counted twice, or from aside, or in a town whose joins are all really level. Every resident who can get to another house has a route there and back, along the town's joins and running lifts from door to door.
- Only tested: that the host is the nearest such house and the way is a shortest one, against a slow count of steps on generated towns. So is that each house has its walker, who keeps to that route, and that pilgrims climb.

**Requests call for impossible arrangements, and are answered with their own pieces.**
- Proved: a request is met just when all its goals are, and never without an endless loop or a resident who walks downhill both ways. The longer ways round that are found for it follow the town's joins, never climb, and never come to a deck twice. Erasing refuses a piece that came with a request.
- Proved: a line that begins "An endless stair" is met only if one loop climbs every given stair and tower, and one that begins "An endless stream" only if one loop falls through every given wheel and waterfall. The knot needs a stair over every given bridge, and one stream that runs under them all and falls through every given wheel. Where houses were given, the residents' line is met just when the resident of each walks downhill both ways.
- Proved: the lines about given wheels and lifts are met just when each of those turns or runs. The line about residents and lifts is met just when each given house's resident walks downhill both ways, and doesn't in the walks that are worked out without the given lifts. It's never met while every given lift is stopped.
- Only tested: that those walks leave out just the given lifts. So are which lines each request has and how they're shown, the rest of what a line asks and that the same loop does it, and that a structure which isn't joined to the given pieces ticks nothing. So is that each request's sketch fulfills it, and that no way round is overlooked, whatever shortcuts are built. After every event of every page test, a `tested claim` checks that an open request's town still has its given pieces.

**A move never breaks a join, and never shifts a piece outside the structure.**
- Proved: a piece's structure has that piece and just those that a chain of joins leads to, by any of their ends. A move changes the height of each of them by one flight, the way that was asked, and changes nothing else. Every join that there was from the front is still there, and no given piece moves. It's refused just when the structure has a given piece, would crowd another piece or would go out of range, and the town is then as it was.
- Only tested: that the buttons and keys ask for the right piece and way, and only while the cursor can be seen. So are that the cursor stays on its piece, what's announced, and that one Undo puts the town back. Structures and moves are compared with slow models too, on generated towns.

**A town isn't swept away, or a print taken down, without a yes.**
- Proved, of every handler on the page: a whole town is replaced only after a yes to a question, or after a check has found none of the player's work in it. A print is adopted or taken down only after a yes. The workshop saves a town only in that way, or for building, erasing, raising, lowering, Undo and Redo.
- Only tested: that nothing else removes a print, that check itself, what the question says, and that a no changes nothing.

It's also proved that a piece is refused just when the town is full or it would crowd another, as that's defined below, and that no deck is straight behind another piece's deck. A saved town is checked for its size and for crowding at run time, as it's read. Undo is proved to have room for a step for each piece of a full town. What Undo restores, the ledger's wording, the prints, saving, that what was saved before there were lifts still opens as it was, the camera and what the pointer is aimed at are only tested.

## Drive, works and lifts

- Drive is a third kind of end, which joins only drive. An axle has one on all four sides, and so has a lift's foot. A wheel has one on each side that its water doesn't use, as high as its lower end.
- An axle takes a walkway's room, and nobody walks on it. A lift has a tower's heights, room and path ends.
- Wheels, axles and lifts that are joined by drive are one *works*, even through a wheel or a lift that stands still. Its lifts run just when it has at least as many turning wheels as lifts, and its axles spin just when it has a turning wheel. Only its own stream turns a wheel.
- A running lift takes residents between its foot and its top, and the ride counts as one level step. A stopped lift is two landings with no way between them.
- Only residents ride. A way round that needs a ride is no loop, for the ledger, pilgrims, carpet or checklists.
- The ledger of a town with lifts counts those that run. For each works whose lifts are stopped, it says how many turning wheels it has and needs. A ring of axles isn't listed.
- A lift has one cage, which goes up and down every ten seconds while it runs, and otherwise rests at the foot. Residents wait for it, and may share it. A print of a town where anyone rides is posed halfway through a ride.
- A wheel or a lift that's built on a drive end has its lower end there. Up and Down then choose which way the wheel's water runs, and make no difference to the lift.
- The last three requests ask for every given wheel to turn and every given lift to run. In the last two, the residents' line is met just when every given house's resident walks downhill both ways, and wouldn't if the given lifts stood still. Every one of them has to depend on the given lifts, and the player's own lifts keep running.

## Raising and lowering

- The cursor's *structure* is its piece, and everything that's joined to that from the front, directly or through others, by path, water or drive. Joins at any end of a piece count, so a bridge takes both its path and its stream along, and a stopped lift both its landings.
- Raise and Lower move it straight up or down by one flight, with any tool in hand. A move never breaks a join, and never shifts a piece outside the structure. Ends that then meet are joined, and move together at the next press.
- A move is refused, and changes nothing, if the structure has a given piece, would crowd another piece, or would have a piece stand more than 9,999 flights from the ground.
- If the cursor can't be seen, a press only shows it. From aside, it steps back too. In an empty town nothing happens.
- The cursor stays on its piece and deck, also when a move is undone or redone in the same tab. If a move takes it off the stage, the whole town is shown.
- Each move is saved, and one Undo puts the town back exactly as it was. A new loop or a fulfilled request is announced, as after building.

## Where the brief was silent

- A loop works only if it slopes one way all the way round. Water won't run uphill, so a loop that both rises and falls turns nothing, even if its sum isn't zero. The ledger lists it, and says why.
- A wheel drops its water by one flight, and three flights make a storey.
- For each fall that isn't yet on a listed loop, the ledger lists the shortest loop through it. A request is met by any way round that doesn't come to a deck twice, listed or not. The search for those stops after 20,000 steps, which a level square five pieces wide can use up, and the request then says so.
- A request is answered with the pieces that came with it, so a structure that isn't joined to them never ticks a line. A line that begins "An endless stair" counts only a loop that climbs every given stair and tower, and one that begins "An endless stream" only a loop that falls through every given wheel and waterfall. That same loop has to do the rest of what the line asks.
- The Mayor's knot needs one endless stair over both given bridges, and one endless stream that runs under both and falls through both given wheels.
- A line about residents is met just when the resident of every given house walks downhill both ways, whomever they visit. Other residents neither help nor hinder, though the ledger counts them.
- A seal that was won stays won. The checklist and the thanks go by the town as it stands, so a saved answer may have its seal and no thanks.
- A walk is downhill if it never climbs and drops at least once. The hump of a footbridge doesn't count.
- A resident visits the nearest house that needs no climb either way and can't be reached on the level. If there's none, they take the shortest way to the nearest house, whatever its slopes. So if a town's only two houses are on the same level stretch of an endless stair, their residents take the level way, unless the stairs are shorter, and the ledger says "0 of 2". Nobody walks past the door that they're bound for, so it takes a drop between the houses, on both sides of the loop, to make them count.
- Stairs join only at their foot and head, and a house only by the two doors that can be seen.
- A piece crowds another, and can't be built, if their middles are less than two thirds of a cell apart on the screen along both of the grid's directions. A stair's, a cascade's or a wheel's middle is halfway up its flight, and a tower, a waterfall or a lift has one at each storey from its foot to its top. So a path crosses water by a bridge.
- Only those middles count, so **one piece can still hide another's deck,** and whoever is on it, behind a cottage, a roof, a wheel or an arch. A house at (1, 1, 0) covers nearly all of a walkway at (0, 0, 0), and the roof of a four-storey tower at (9, 5, 0) covers the lower deck of one at (4, 0, 0). The brief speaks only of the surface that a walker is using, so that's allowed. A hidden deck joins and works as any other does. The eraser takes the piece that shows, and the cursor can reach the one behind.
- "Clear the town", "Rebuild the old town" and "Start over" ask first, and the question says how long Undo lasts and that a print keeps the town. Cancel or Escape changes nothing. They don't ask where none of the player's work would go: when their own town is empty or has exactly the old town's pieces, in whatever order those were built, or a request's town has only its given ones. "Build on" always asks. So does "Take down", which then offers to put the print back.
- From aside, the ledger says that loops are gone only until the player steps back, if a loop that it lists from the front has come apart.
- A print's caption calls a town possible only if every loop in it sums to zero.
- A town has at most 250 pieces, to keep it quick.

## The code

| In site/src | What it has |
|-|-|
| rules/ | The grid, the pieces, joins, loops, power, errands, the painting order and the requests. Most of the claims are here, and there are no vars or views. |
| art/ | Plain functions that turn a town into shapes, for both the page and the prints, and the claims about the scene. |
| old_saves/ | What the page saved before it had lifts, for career.tests. |
| views/ | The markup. Its styles are in site/styles. |
| The files beside app.stet | The page's state: the open town, the tool, the cursor, the camera and so on. |

It uses Stet's look, icons, tabs, dialog, toasts, tooltips and shortcuts, with extra/gestures and extra/undo. It leaves out extra/zoomable, since the town has no edges, and a double click and the arrow keys are needed for building.
