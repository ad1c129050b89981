import ./network { openings }
import ./samples {
  Move, after_moves, double_hoist, four_mills, hoist, lift_with_houses, one, own, shafting,
}

fn sizes(pieces: [Piece]) -> List<Int> {
  List.filled_by(pieces.size, index => Int(structure_of(pieces, index).size))
}

test "drive makes one structure of a stream and a lift, at any depth, but not a flight out" {
  expect sizes(hoist()) == List.filled(21, 21)
  expect sizes(shafting() + one(:lift, 8, -1, 2)) == List.filled(21, 21)
  expect sizes(shafting() + one(:lift, 7, -2, 0)) == List.filled(20, 20) + [1]
}

test "a walkway that's beside an axle is a structure of its own" {
  expect sizes(shafting() + one(:walkway, 3, -1, -1)) == List.filled(20, 20) + [1]
}

test "a bridge has both its path and its stream, and a stopped lift both its landings" {
  expect sizes(own(:knot)) == List.filled(48, 48)
  expect sizes(lift_with_houses()) == [3, 3, 3]
}

// A slow model: every piece starts as a structure of its own, and two merge wherever ends meet.
fn structure_numbers(pieces: [Piece]) -> List<Int> {
  ends = openings(pieces)
  var numbers = List.filled_by(pieces.size, index => index)
  for a in ends {
    for b in ends.filter(it => a.end.meets(it.end)) {
      (kept, merged) = (numbers[a.stop.piece], numbers[b.stop.piece])
      numbers = numbers.map(number => if number == merged { kept } else { number })
    }
  }

  numbers
}

test "a structure has the pieces that the slow model says, each once" (moves: List<Move>, at: u8) {
  for start in [own(:knot), double_hoist(), four_mills()] {
    pieces = after_moves(start, moves)
    if pieces.is_empty() { continue }
    (first, numbers) = (Int(at) % pieces.size, structure_numbers(pieces))
    expect structure_of(pieces, first).sorted()
      == List.filled_by(pieces.size, it => it).filter(it => numbers[it] == numbers[first])
  }
}
