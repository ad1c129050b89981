// Small towns that several tests use, and a slow way to measure them.
import ./mason { Mason, cascade, cascade_up, channel, stair, stair_down, walkway, wheel }
import ./network { Link, Network, Stop, openings }
import ./piece { Kind, Piece }
import ./request { Request }
import ./sites { loose_ends, meeting_ends, sites }
import ./tool { Slope, Tool }
import ./town { Town }

// The smallest Penrose stair. It has ten pieces, and gains a storey on each lap.
pub fn penrose_stair() -> List<Piece> {
  Mason(:walkway)
    .lay(:south_east, [stair, walkway, walkway])
    .lay(:south_west, [stair, walkway, walkway])
    .lay(:north_west, [stair, walkway])
    .lay(:north_east, [walkway]).pieces
}

// The Penrose stair's like in water. It has ten pieces, and falls through one wheel and two
// cascades.
pub fn penrose_stream() -> List<Piece> {
  Mason(:channel)
    .lay(:north_east, [wheel, cascade, channel])
    .lay(:north_west, [cascade, channel, channel])
    .lay(:south_west, [channel, channel])
    .lay(:south_east, [channel]).pieces
}

// A ring that could really be built, since it climbs again what its wheel drops.
pub fn honest_stream() -> List<Piece> {
  Mason(:channel)
    .lay(:north_east, [wheel, channel])
    .lay(:north_west, [channel, channel])
    .lay(:south_west, [cascade_up, channel])
    .lay(:south_east, [channel]).pieces
}

// An impossible ring that falls four flights, but has to climb one on the way.
pub fn undecided_stream() -> List<Piece> {
  Mason(:channel)
    .lay(:north_east, [wheel, cascade, cascade, channel])
    .lay(:north_west, [cascade, cascade_up, channel])
    .lay(:south_west, [channel, channel, channel])
    .lay(:south_east, [channel]).pieces
}

// Only the wheel at position 9 is powered. Those at 1, 18 and 20 are on an honest ring, on a branch
// that leaves the powered stream, and on an undecided ring.
pub fn four_mills() -> List<Piece> {
  branch = Mason(:channel).lay(:south_west, [wheel]).pieces[1..]
  moved(honest_stream(), -6, 6) + penrose_stream() + branch + moved(undecided_stream(), 6, -6)
}

// A level square of walkways, whose corner joins the first piece of the sample stair.
pub fn square_by_the_stair(width: Size) -> List<Piece> {
  List.filled_by(width * width, i => Piece {
    kind: :walkway,
    x: -1 - i % width,
    y: -(i / width),
    z: 0,
  })
}

pub fn moved(pieces: [Piece], x: Int, y: Int, z: Int = 0) -> List<Piece> {
  pieces.map(piece => Piece { ..piece, x: piece.x + x, y: piece.y + y, z: piece.z + z })
}

pub fn without(pieces: [Piece], x: Int, y: Int, z: Int) -> List<Piece> {
  pieces.filter(piece => (Int(piece.x), Int(piece.y), Int(piece.z)) != (x, y, z))
}

pub fn one(kind: Kind, x: Int, y: Int, z: Int) -> List<Piece> { [Piece { kind, x, y, z }] }

pub fn lone_walkway() -> List<Piece> { one(:walkway, 0, 0, 0) }

// A request's plan, as the player would build it in their own town.
pub fn own(request: Request) -> List<Piece> {
  request.plan().map(piece => Piece { ..piece, is_given: false })
}

// The plan of The Miller's Thirst, without its house. Its wheel is at (0, -2, -1).
pub fn millers_stream() -> List<Piece> { own(:mill).filter(piece => piece.kind != :house) }

// A row of axles, which runs south-east from the first.
pub fn axles(count: Size, x: Int, y: Int, z: Int) -> List<Piece> {
  List.filled_by(count, i => Piece { kind: :axle, x: x + i, y, z })
}

// The mill drives six axles, at positions 14 to 19.
pub fn shafting() -> List<Piece> { millers_stream() + axles(6, 1, -2, -1) }

// Those drive a lift, at position 20.
pub fn hoist() -> List<Piece> { shafting() + one(:lift, 7, -2, -1) }

// Its lift is one flight too high for its axles.
pub fn stranded_hoist() -> List<Piece> { shafting() + one(:lift, 7, -2, 0) }

// The hoist with a second lift, which is one too many for its wheel.
pub fn overloaded_hoist() -> List<Piece> { hoist() + one(:axle, 8, -2, -1) + one(:lift, 9, -2, -1) }

// The same with a second mill, whose wheel makes up for that.
pub fn double_hoist() -> List<Piece> {
  across = List.filled_by(7, i => Piece { kind: :axle, x: 3, y: i - 1, z: -1 })
  overloaded_hoist() + moved(millers_stream(), 0, 7) + across + axles(2, 1, 5, -1)
}

// A request's plan, built by the player well away from any request's own pieces.
pub fn copy_of(request: Request) -> List<Piece> { moved(own(request), 20, -20) }

// The hoist's lift alone, with a house at its foot and another at its top.
pub fn lift_with_houses() -> List<Piece> {
  one(:lift, 7, -2, -1) + one(:house, 7, -3, -1) + one(:house, 7, -3, 11)
}

pub fn housed_hoist() -> List<Piece> { shafting() + lift_with_houses() }

pub fn with_lift_at(pieces: [Piece], x: Int, y: Int, z: Int) -> List<Piece> {
  without(pieces, x, y, z) + one(:lift, x, y, z)
}

// The belfries, with a lift for the first tower, and a mill to run it.
pub fn lifted_belfries() -> List<Piece> {
  with_lift_at(own(:belfries), 0, 1, 0) + moved(millers_stream(), -5, 3, z: 1) + axles(4, -4, 1, 0)
}

// One thing that a player might do: build with this tool on some end, or take some piece away.
pub type Move = build(end: u8, kind: Kind, slope: Slope) | build_again(end: u8) | erase(piece: u8)

// The town that these moves leave. Any that can't be made are skipped.
pub fn after_moves(start: [Piece], moves: [Move]) -> List<Piece> {
  var town = Town.ready_made(start)
  for move in moves {
    ends = openings(town.pieces)
    if ends.is_empty() { break }
    (opening, tool) = match move {
      :erase(piece) => {
        _ = town.remove(Int(piece) % town.pieces.size) catch _ {}
        continue
      }
      :build(end, kind, slope) => (ends[Int(end) % ends.size], Tool { kind, slope })
      :build_again(end) => {
        chosen = ends[Int(end) % ends.size]
        (chosen, Tool { kind: town.pieces[chosen.stop.piece].kind })
      }
    }

    _ = town.add(tool.fitted_to(opening.end) else continue) catch _ {}
  }

  town.pieces
}

pub type Shortcuts = List<u8> where it.size <= 6

// Builds a piece for each choice. Where it can, that's one that closes a gap, and so makes a new
// way round.
pub fn with_shortcuts(start: [Piece], choices: Shortcuts) -> List<Piece> {
  var town = Town.ready_made(start)
  for choice in choices {
    loose = loose_ends(town.pieces, Network.of(town.pieces, :front))
    fitting = [walkway, stair, stair_down, channel, cascade, cascade_up].flat_map(
      tool => sites(town, loose, tool)
    )
    closing = fitting.filter(site => meeting_ends(site.piece, loose).size > 1)
    offered = if closing.is_empty() { fitting } else { closing }
    town = Town.ready_made(town.pieces + [offered[Int(choice) % offered.size].piece])
  }

  town.pieces
}

// How many of these links it takes to get from one deck to another, found a step at a time.
pub fn fewest_steps(links: [Link], start: Stop, goal: Stop) -> Int? {
  var near = Set.of([start])
  for steps in 0..=links.size {
    if near.has(goal) { return steps }
    further = links.filter(link => near.has(link.from) and not near.has(link.to))
    if further.is_empty() { break }
    for link in further { near.add(link.to) }
  }

  none
}
