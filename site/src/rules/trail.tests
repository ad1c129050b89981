import ./piece { Piece }

test "a full town that's erased a piece at a time can be brought back whole" {
  full = Town.of(List.filled_by(max_pieces, x => Piece { kind: :walkway, x, y: 0, z: 0 }))
  var trail = Trail(), town = copy full
  while not town.pieces.is_empty() {
    before = copy town
    town.remove(town.pieces.size - 1)
    trail.record(before, town)
  }

  while trail.undo(town) is some(earlier) { town = earlier }
  expect town.pieces.size == max_pieces and town == full
}
