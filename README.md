# The Endless Stair Town

An isometric town where pieces that seem to touch really do. You lay walkways, stairs, towers and channels, and the page finds the loops that can't exist and puts them to work: pilgrims climb forever, streams turn their own wheels, and residents walk downhill both ways.

It's a web page of HTML and SVG, written in Stet. Stet's pages are experimental, and this one has been tried only in Chromium.

    stet run --watch    # serves it at http://127.0.0.1:8080
    stet prove          # proves the claims
    stet test           # runs the tests, some of them in Chromium
    stet release        # writes the site to site/dist

## How to use it

- **Build.** Choose a piece and click a white dot, or build with the arrow keys. Gold sparks show where it will join. Drag to pan, and scroll or pinch to zoom. The **?** button lists the keys, and explains how to make a loop close.
- **Take requests.** There are nine, from one missing flight to a stair that's knotted through a river. Each has a tip, and a sketch of one answer.
- **Step aside** to see the town as it really stands. The false joins come apart, and the wheels stop until you step back.
- **Make a print,** in one of three inks, to hang in the gallery or download as an SVG file.

Towns, progress and prints are kept in the browser's own storage.

## The rules, and how each is checked

The proofs are about calls that return. None of them covers the drawing or the page's handlers.

**Ends join only when their grid positions and directions match exactly on the screen.**
- Proved: two ends meet just when one is straight behind the other, they face each other, and both carry a path or both carry water. Seen from the front, the town has a join for every two ends that meet, and for no others.
- Only tested: where each piece's ends are, and that a point is drawn where the grid says.

**A loop powers a wheel only if its rises and falls fail to sum to zero.**
- Proved: a wheel is counted as turning only if a closed loop of joined pieces falls through it, never rises, and so doesn't sum to zero. Every wheel on such a loop is counted. A town whose joins are all really level has no such loop.
- Only tested: that the picture moves just those wheels, and the right way round, and that a loop never visits a deck twice. Which wheels turn is also compared with a plain flood fill, on generated towns.

**Walkers are always drawn in front of the surface they are using.**
- Proved: given the pieces that a walker is using, the layer chosen for them comes after every other layer of those pieces.
- Only tested: that those are the pieces under the walker's feet, on generated towns, and that the page's SVG is in that order, over a lap of one stair.

It's also proved that a resident's walk follows the town's joins from door to door, that erasing refuses a piece that came with a request, and that no piece is built where it would crowd an earlier one. What counts as crowding is only tested. So are the choice of whom to visit, the ledger's figures, the requests, the prints, undo and saving. A test shows that each request's sketch fulfills it.

## Where the brief was silent

- A loop works only if it slopes one way all the way round. Water won't run uphill, so a loop that both rises and falls turns nothing, even if its sum isn't zero. The ledger lists it, and says why.
- A wheel drops its water by one flight, and three flights make a storey.
- For each fall that isn't yet on a listed loop, the ledger lists the shortest loop through it. Requests are judged on those, so a shortcut can hide a longer loop.
- A walk is downhill if it never climbs and drops at least once. The hump of a footbridge doesn't count.
- Stairs join only at their foot and head, and a house only by the two doors that can be seen.
- Pieces can't hide each other's decks, so a path crosses water by a bridge. A town has at most 250 pieces, to keep it quick.

## The code

| In site/src | What it has |
|-|-|
| rules/ | The grid, the pieces, joins, loops, errands, the painting order and the requests. The claims are all here, and there are no vars or views. |
| art/ | Plain functions that turn a town into shapes, for both the page and the prints. |
| views/ | The markup. Its styles are in site/styles. |
| The files beside app.stet | The page's state: the open town, the tool, the cursor, the camera and so on. |

It uses Stet's look, icons, tabs, dialog, toasts, tooltips and shortcuts, with extra/gestures and extra/undo. It leaves out extra/zoomable, since the town has no edges, and a double click and the arrow keys are needed for building.
