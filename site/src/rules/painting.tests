import ./mason { Mason, walkway }
import ./network { Network }
import ./samples { Move, after_moves, penrose_stair }
import ./tool { Tool }

test "of two joined pieces, the one toward the eye is painted later" (moves: List<Move>) {
  pieces = after_moves(penrose_stair(), moves)
  painted = layers(pieces, :front)
  for link in Network.of(pieces, :front).links {
    if link.facing is not some(:south_east | :south_west) { continue }
    expect position(pieces, painted, link.from) < position(pieces, painted, link.to)
  }
}

fn position(pieces: [Piece], painted: [Stop], stop: Stop) -> Int {
  is_on_top = pieces[stop.piece].kind.form == :shaft and stop.deck == :upper
  layer = if is_on_top { stop } else { Stop { ..stop, deck: :lower } }
  painted.find(layer) else panic("every piece has a layer")
}

test "a walker on a tower's top is painted after its foot too" {
  pieces = Mason(:walkway).lay(:south_west, [Tool { kind: :tower }, walkway]).pieces
  painted = layers(pieces, :front)
  expect painted.map(layer => layer.piece) == [1, 2, 0, 1]
  expect layer_under(painted, Footing { on: 2, beside: 1 }) == 3
  expect layer_under(painted, Footing { on: 2, beside: 2 }) == 1
}
