import ./network { Network }
import ./request { Request }
import ./samples { Move, after_moves, four_mills, hoist, moved, one, own, shafting }

fn walkway(x: Int, y: Int, z: Int) -> Piece { Piece { kind: :walkway, x, y, z } }

test "a piece can't be built straight behind another, at any depth" {
  var town = Town.of([walkway(0, 0, 0)])
  expect town.add(walkway(0, 0, 0)) fails Refusal.crowded
  expect town.add(walkway(5, 5, 15)) fails Refusal.crowded
  expect town.add(walkway(0, 0, 1)) fails Refusal.crowded
  town.add(walkway(1, 0, 1))
  expect town.pieces.size == 2
}

test "a tower takes up the screen from its foot to its top" {
  town = Town.of([Piece { kind: :tower, x: 0, y: 0, z: 0, storeys: 4 }])
  for behind in 0..=4 { expect not town.has_room_for(walkway(-behind, -behind, 0)) }
  expect town.has_room_for(walkway(-5, -5, 0)) and town.has_room_for(walkway(1, 1, 0))
}

test "two decks may overlap by a third of a cell, and no more" {
  town = Town.of([walkway(0, 0, 0)])
  expect town.has_room_for(walkway(0, 0, 2)) and town.has_room_for(walkway(0, 0, -2))
  expect not town.has_room_for(walkway(0, 0, -1))

  // A stair's middle is half a flight above its foot.
  expect not town.has_room_for(Piece { kind: :stair, x: 0, y: 0, z: 1 })
  expect not town.has_room_for(Piece { kind: :stair, x: 0, y: 0, z: -2 })
  expect town.has_room_for(Piece { kind: :stair, x: 0, y: 0, z: 2 })
  expect town.has_room_for(Piece { kind: :stair, x: 0, y: 0, z: -3 })
}

test "a cottage or a tower's roof takes up no room, though it may hide the deck behind it" {
  expect Town.of([walkway(0, 0, 0), Piece { kind: :house, x: 1, y: 1, z: 0 }]) succeeds
  towers = [(4, 0), (9, 5)].map(((x, y)) => Piece { kind: :tower, x, y, z: 0, storeys: 4 })
  expect Town.of(towers) succeeds
}

test "a given piece stays, and any other can be taken away" {
  kept = Piece { ..walkway(0, 0, 0), is_given: true }
  var town = Town.of([kept, walkway(1, 0, 0), walkway(2, 0, 0)])
  expect town.remove(0) fails Refusal.given
  town.remove(1)
  expect town.pieces == [kept, walkway(2, 0, 0)]
}

test "a full town refuses another piece" {
  var town = Town.of(List.filled_by(max_pieces, x => walkway(x, 0, 0)))
  expect town.add(walkway(0, 5, 0)) fails Refusal.full
}

test "a saved town reads back, unless its pieces are on top of each other" {
  town = Town.of([walkway(0, 0, 0), walkway(1, 0, 0)])
  saved = json.encode(town)
  expect json.try_decode<Town>(saved) == town
  expect json.try_decode<Town>(saved.replace(`"x":1`, `"x":0`)) is none
}

test "a structure moves by one flight, and takes along what it has met on the next move" {
  var town = Town.of(shafting() + one(:lift, 7, -2, 0))
  town.shift(16, :raise)
  expect town.pieces == moved(hoist(), 0, 0, z: 1)
  town.shift(16, :lower)
  expect town.pieces == hoist()
}

test "a structure isn't moved into another, from above or below, at any depth" {
  depth = each(0, 5)
  pieces = [walkway(0, 0, 0), walkway(1, 0, 0), walkway(1 + depth, depth, 2 + 3 * depth)]
  var town = Town.of(pieces)
  expect town.shift(0, :raise) fails Refusal.blocked
  expect town.shift(2, :lower) fails Refusal.blocked
  expect town.pieces == pieces
  expect town.shift(0, :lower) succeeds
}

test "a structure with a given piece stays, whichever of its pieces is asked to move" {
  pieces = [Piece { ..walkway(0, 0, 0), is_given: true }, walkway(1, 0, 0), walkway(3, 0, 0)]
  var town = Town.of(pieces)
  expect town.shift(each(0, 1), each(Shift.raise, Shift.lower)) fails Refusal.anchored
  town.shift(2, :raise)
  expect town.pieces == pieces[..2] + [walkway(3, 0, 1)]
}

test "a structure stays whole when just one of its pieces can go no further" {
  (way, sign) = each((Shift.raise, 1), (Shift.lower, -1))
  pieces = [walkway(0, 0, 9995 * sign), walkway(1 + sign, sign, 9998 * sign)]
  var town = Town.of(pieces)
  town.shift(0, way)
  expect town.shift(0, way) fails Refusal.too_far
  expect town.pieces == moved(pieces, 0, 0, z: sign)
}

type Shifts = List<(u8, Shift)> where it.size <= 6

test "a structure moves just when the town could be built that way, and no join is lost" (
  moves: List<Move>,
  shifts: Shifts,
) {
  for start in [Request.knot.given() + moved(hoist(), 3, 3), own(:granary), four_mills()] {
    var town = Town.of(after_moves(start, moves))
    if town.pieces.is_empty() { continue }
    for (at, way) in shifts {
      (before, index) = (copy town.pieces, Int(at) % town.pieces.size)
      members = structure_of(before, index)
      var wanted = copy before
      for member in members {
        wanted[member].z += if way == :raise { 1 } else { -1 }
      }

      is_allowed = not members.any(member => before[member].is_given) and fits(wanted)
      _ = town.shift(index, way) catch _ {}
      expect town.pieces == if is_allowed { wanted } else { before }
      links = Set.of(Network.of(town.pieces, :front).links)
      expect Network.of(before, :front).links.all(link => links.has(link))
    }
  }
}

fn fits(pieces: [Piece]) -> Bool {
  _ = Town.of(pieces) catch _ { return false }
  true
}
