import ./old_town { old_town }
import ./piece { Piece }
import ./samples { mill_stream, penrose_stair }

fn meets(pieces: [Piece], goal: Goal) -> Bool { goal.is_met(Ledger.of(pieces)) }

test "a gain has to be reached, and by the right kind of loop" {
  expect meets(penrose_stair(), :endless_stair(3)) and not meets(penrose_stair(), :endless_stair(4))
  expect meets(mill_stream(), :endless_stream(3)) and not meets(mill_stream(), :endless_stream(4))
  expect not meets(mill_stream(), :endless_stair(3))
    and not meets(penrose_stair(), :endless_stream(3))
}

test "wheels on two streams aren't on one" {
  pieces = mill_stream() + mill_stream().map(piece => Piece { ..piece, x: piece.x + 20 })
  expect Ledger.of(pieces).survey.turning.size == 2
  expect not meets(pieces, :wheels_on_one_stream(2))
}

test "a tower counts only if the loop climbs it" {
  pieces = penrose_stair()
    .map(it => if (it.x, it.y) == (0, 0) { Piece { ..it, kind: :tower } } else { it })
  expect meets(pieces, :endless_stair(3)) and not meets(pieces, :towers_on_one_stair(1))
}

test "a stair with more than four level pieces isn't restless, and one bridge isn't a knot" {
  expect not meets(old_town(), :restless_stair) and not meets(old_town(), :knot)
  expect not meets(old_town(), :no_stairs) and not meets(old_town(), :merry_residents(5))
}
