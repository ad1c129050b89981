import ./ledger { Ledger }
import ./network { Viewpoint, openings }
import ./piece { Kind }
import ./samples {
  Move, after_moves, double_hoist, hoist, millers_stream, moved, one, overloaded_hoist, without,
}
import ./town { Town }

// How many wheels turn and how many lifts run, and the x of each axle that spins.
fn reading(pieces: [Piece], viewpoint: Viewpoint = :front) -> (Int, Int, List<Int>) {
  ledger = Ledger.of(Town.of(pieces).pieces, viewpoint: viewpoint)
  spinning = ledger.power.spinning.map(index => Int(pieces[index].x))
  (ledger.survey.turning.size, ledger.power.running.size, spinning)
}

const all_six: List<Int> = [1, 2, 3, 4, 5, 6]

test "the hoist runs, but not from aside or once its stream is cut" {
  expect millers_stream().size == 14 and reading(hoist()) == (1, 1, all_six)
  expect reading(hoist(), viewpoint: :aside) == (0, 0, [])
  expect reading(without(hoist(), -4, -2, -3)) == (0, 0, [])
}

test "drive stops at a missing axle, and a walkway doesn't bridge the gap" {
  broken = without(hoist(), 3, -2, -1)
  expect reading(broken) == (1, 0, [1, 2])
  expect reading(broken + one(:walkway, 3, -2, -1)) == (1, 0, [1, 2])
}

test "a lift runs at any depth, but not one flight too high" {
  shafting = without(hoist(), 7, -2, -1)
  expect reading(shafting + one(:lift, 8, -1, 2)) == (1, 1, all_six)
  expect reading(shafting + one(:lift, 7, -2, 0)) == (1, 0, all_six)
}

test "two lifts on one wheel both stand still, and an axle doesn't turn a second wheel" {
  expect reading(overloaded_hoist()) == (1, 0, all_six + [8])
  dry = overloaded_hoist() + one(:axle, 10, -2, -1) + one(:wheel, 11, -2, -1)
  expect reading(dry) == (1, 0, all_six + [8, 10])
  for pieces in [overloaded_hoist(), dry] {
    expect Ledger.of(pieces).stoppages() == ["This works has 1 turning wheel, and needs 2."]
  }
}

test "two mills run two lifts, whichever way round the town was built" {
  for pieces in [double_hoist(), double_hoist().reversed()] {
    (wheels, lifts, spinning) = reading(pieces)
    expect (wheels, lifts, spinning.size) == (2, 2, 16) and Ledger.of(pieces).stoppages().is_empty()
  }
}

test "drive passes through a wheel that stands still" {
  expect reading(without(hoist(), 3, -2, -1) + one(:wheel, 3, -2, -1)) == (1, 1, [1, 2, 4, 5, 6])
}

test "a wheel that's to spare in one works is no help to another" {
  spare = without(double_hoist(), 9, -2, -1)
  ledger = Ledger.of(spare + moved(overloaded_hoist(), 20, -20) + one(:lift, -20, 20, 0))
  expect ledger.power.running == [20]
  expect ledger.stoppages() == [
    "This works has 1 turning wheel, and needs 2.",
    "This works has 0 turning wheels, and needs 1.",
  ]
}

// A slow model: every piece starts as a works of its own, and two merge wherever drive ends meet.
fn works_numbers(pieces: [Piece]) -> List<Int> {
  ends = openings(pieces).filter(it => it.end.medium == :drive)
  var numbers = List.filled_by(pieces.size, index => index)
  for a in ends {
    for b in ends.filter(it => a.end.meets(it.end)) {
      (kept, merged) = (numbers[a.stop.piece], numbers[b.stop.piece])
      numbers = numbers.map(number => if number == merged { kept } else { number })
    }
  }

  numbers
}

test "axles and lifts move as the slow model says, in whatever order the town was built" (
  moves: List<Move>,
  swaps: List<(u8, u8)>,
) {
  for start in [hoist(), double_hoist()] {
    var pieces = after_moves(start, moves)
    if pieces.is_empty() { continue }
    for (a, b) in swaps { pieces.swap(Int(a) % pieces.size, Int(b) % pieces.size) }
    (ledger, numbers) = (Ledger.of(pieces), works_numbers(pieces))
    for index, piece in pieces {
      fellows = List.filled_by(pieces.size, it => it).filter(it => numbers[it] == numbers[index])
      wheels = fellows.count(it => ledger.survey.turning.has(it))
      lifts = fellows.count(it => pieces[it].kind == :lift)
      expect ledger.power.spinning.has(index) == (piece.kind == :axle and wheels > 0)
      expect ledger.power.running.has(index) == (piece.kind == :lift and wheels >= lifts)
    }
  }
}
