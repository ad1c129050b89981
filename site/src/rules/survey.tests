import ./mason { Mason, channel, walkway, wheel }
import ./network { openings }
import ./samples {
  Move, after_moves, fewest_steps, honest_stream, penrose_stream, penrose_stair, undecided_stream,
}
import ./tool { Tool }

fn gains(pieces: [Piece]) -> List<Int> { Survey.of(pieces, :front).endless.map(it => it.gain) }

test "a Penrose stair gains a storey on each lap, until any piece is taken out" {
  pieces = penrose_stair()
  expect gains(pieces) == [3]
  for gone in 0..pieces.size { expect gains(pieces[..gone] + pieces[gone + 1..]).is_empty() }
}

test "a Penrose triangle gains the height of its tower" {
  plan = Mason(:walkway)
    .lay(:south_west, [walkway, walkway, walkway, Tool { kind: :tower, storeys: 4 }])
    .lay(:south_east, [walkway, walkway, walkway])
  expect gains(plan.pieces) == [12]
}

test "a stream that feeds its own source turns its wheel, but only from the front" {
  expect Survey.of(penrose_stream(), :front).turning == [1]
  expect Survey.of(penrose_stream(), :aside).turning.is_empty()
}

test "a loop whose rises and falls sum to zero turns nothing" {
  survey = Survey.of(honest_stream(), :front)
  expect survey.turning.is_empty() and survey.endless.is_empty()
  expect survey.idle.map(circuit => (circuit.rises(), circuit.falls())) == [(1, 1)]
}

test "water won't run uphill, even round an impossible loop" {
  survey = Survey.of(undecided_stream(), :front)
  expect survey.turning.is_empty()
  expect survey.idle.map(circuit => (circuit.rises(), circuit.falls())) == [(1, 4)]
}

test "a wheel on a branch that leaves the loop doesn't turn" {
  pieces = penrose_stream() + Mason(:channel).lay(:south_west, [wheel, channel]).pieces[1..]
  expect Survey.of(pieces, :front).turning == [1]
}

// Whether water that leaves a piece's foot can get to its head without climbing, found by flooding.
fn floods_back(pieces: [Piece], index: Int) -> Bool {
  ends = openings(pieces).filter(it => it.end.medium != :drive)
  var wet = Set.of([(index, false)])
  loop {
    before = wet.size
    for a in ends {
      if not wet.has((a.stop.piece, a.stop.deck == :upper)) { continue }
      if pieces[a.stop.piece].kind != :bridge { wet.add((a.stop.piece, false)) }
      for b in ends {
        if a.end.meets(b.end) { wet.add((b.stop.piece, b.stop.deck == :upper)) }
      }
    }

    if wet.size == before { return wet.has((index, true)) }
  }
}

test "the wheels that turn are those that a flood comes back to" (moves: List<Move>) {
  pieces = after_moves(penrose_stream(), moves)
  survey = Survey.of(pieces, :front)
  for index, piece in pieces {
    expect survey.turning.has(index) == (piece.kind == :wheel and floods_back(pieces, index))
  }
}

test "a loop never visits a deck twice, and an end never joins two others" (moves: List<Move>) {
  survey = Survey.of(after_moves(penrose_stair(), moves), :front)
  for circuit in survey.idle + survey.endless.map(it => it.circuit) {
    expect Set.of(circuit.links.map(link => link.from)).size == circuit.links.size
  }

  links = survey.network.links
  expect Set.of(links.map(link => (link.from, link.facing))).size == links.size
}

test "each endless loop is the shortest through the fall that it starts with" (moves: List<Move>) {
  survey = Survey.of(after_moves(stair_with_a_detour(), moves), :front)
  downhill = survey.network.links.filter(link => link.rise <= 0)
  for found in survey.endless {
    fall = found.circuit.links[0]
    expect fewest_steps(downhill, fall.to, fall.from) == found.circuit.links.size - 1
  }
}

// The sample stair, with a second and longer way along one of its level stretches.
fn stair_with_a_detour() -> List<Piece> {
  penrose_stair()
    + Mason(:walkway).lay(:north_west, [walkway]).lay(:south_west, [walkway]).pieces[1..]
}

test "a level detour adds no loop to the list, and isn't taken" {
  survey = Survey.of(stair_with_a_detour(), :front)
  expect survey.endless.map(found => found.circuit.pieces().size) == [10]
  expect survey.network.links.size == Survey.of(penrose_stair(), :front).network.links.size + 6
}
