test "an empty town isn't the player's work, and nor is the old town in any order" {
  for pieces in [[], old_town(), old_town().reversed()] { expect not is_players_work(pieces, none) }
}

test "the old town is the player's work once a piece has been added, erased, moved or swapped" {
  expect is_players_work(old_town() + [Piece { kind: :walkway, x: 30, y: 0, z: 0 }], none)
  for index, piece in old_town() {
    others = old_town()[..index] + old_town()[index + 1..]
    expect is_players_work(others, none)
    for changed in [
      Piece { ..piece, x: piece.x + 30 },
      Piece { ..piece, y: piece.y + 30 },
      Piece { ..piece, z: piece.z + 30 },
      Piece { ..piece, kind: if piece.kind == :walkway { :channel } else { :walkway } },
    ] {
      expect is_players_work(others + [changed], none)
    }
  }
}

test "a piece that's built again counts only if it comes out differently" {
  for index, piece in old_town() {
    others = old_town()[..index] + old_town()[index + 1..]
    turned = Piece { ..piece, facing: piece.facing.opposite() }
    expect is_players_work(others + [turned], none) == (piece.kind is :stair | :cascade | :wheel)
    taller = Piece { ..piece, storeys: 6 }
    expect is_players_work(others + [taller], none) == (piece.kind is :tower | :waterfall)
  }
}

test "a request's town is the player's work from the first piece that they build" {
  request = each(Request.all)
  expect not is_players_work(request.given(), request)
  expect is_players_work(request.given() + [Piece { kind: :walkway, x: 30, y: 0, z: 0 }], request)
}
