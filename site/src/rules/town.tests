fn walkway(x: Int, y: Int, z: Int) -> Piece { Piece { kind: :walkway, x, y, z } }

test "a piece can't be built straight behind another, at any depth" {
  var town = Town.of([walkway(0, 0, 0)])
  expect town.add(walkway(0, 0, 0)) fails Refusal.crowded
  expect town.add(walkway(5, 5, 15)) fails Refusal.crowded
  expect town.add(walkway(0, 0, 1)) fails Refusal.crowded
  town.add(walkway(1, 0, 1))
  expect town.pieces.size == 2
}

test "a tower takes up the screen from its foot to its top" {
  town = Town.of([Piece { kind: :tower, x: 0, y: 0, z: 0, storeys: 4 }])
  for behind in 0..=4 { expect not town.has_room_for(walkway(-behind, -behind, 0)) }
  expect town.has_room_for(walkway(-5, -5, 0)) and town.has_room_for(walkway(1, 1, 0))
}

test "two decks may overlap by a third of a cell, and no more" {
  town = Town.of([walkway(0, 0, 0)])
  expect town.has_room_for(walkway(0, 0, 2)) and town.has_room_for(walkway(0, 0, -2))
  expect not town.has_room_for(walkway(0, 0, -1))

  // A stair's middle is half a flight above its foot.
  expect not town.has_room_for(Piece { kind: :stair, x: 0, y: 0, z: 1 })
  expect not town.has_room_for(Piece { kind: :stair, x: 0, y: 0, z: -2 })
  expect town.has_room_for(Piece { kind: :stair, x: 0, y: 0, z: 2 })
  expect town.has_room_for(Piece { kind: :stair, x: 0, y: 0, z: -3 })
}

test "a cottage or a tower's roof takes up no room, though it may hide the deck behind it" {
  expect Town.of([walkway(0, 0, 0), Piece { kind: :house, x: 1, y: 1, z: 0 }]) succeeds
  towers = [(4, 0), (9, 5)].map(((x, y)) => Piece { kind: :tower, x, y, z: 0, storeys: 4 })
  expect Town.of(towers) succeeds
}

test "a given piece stays, and any other can be taken away" {
  kept = Piece { ..walkway(0, 0, 0), is_given: true }
  var town = Town.of([kept, walkway(1, 0, 0), walkway(2, 0, 0)])
  expect town.remove(0) fails Refusal.given
  town.remove(1)
  expect town.pieces == [kept, walkway(2, 0, 0)]
}

test "a full town refuses another piece" {
  var town = Town.of(List.filled_by(max_pieces, x => walkway(x, 0, 0)))
  expect town.add(walkway(0, 5, 0)) fails Refusal.full
}

test "a saved town reads back, unless its pieces are on top of each other" {
  town = Town.of([walkway(0, 0, 0), walkway(1, 0, 0)])
  saved = json.encode(town)
  expect json.try_decode<Town>(saved) == town
  expect json.try_decode<Town>(saved.replace(`"x":1`, `"x":0`)) is none
}
