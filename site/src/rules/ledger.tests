import ./mason { Mason, axle }
import ./samples { honest_stream, penrose_stream, penrose_stair, undecided_stream }

fn lines(pieces: [Piece]) -> List<Text> {
  Ledger.of(pieces).entries().map(it => "{it.title}: {it.detail}")
}

test "the ledger says what each kind of loop does" {
  expect lines([]).is_empty()
  expect lines(penrose_stair()) == ["Endless stair: Climbs 3 flights on every lap."]
  expect lines(penrose_stream())
    == ["Endless stream: Falls 3 flights on every lap, and turns 1 wheel."]
  expect lines(honest_stream())
    == ["Merely possible loop: Rises 1 and falls 1, which sums to zero."]
  expect lines(undecided_stream())
    == ["Undecided loop: Rises 1 and falls 4. It has to slope one way only."]
}

test "a ring of axles isn't listed" {
  ring = Mason(:axle).lay(:south_east, [axle]).lay(:south_west, [axle]).lay(:north_west, [axle])
  expect Ledger.of(ring.pieces).survey.network.links.size == 8 and lines(ring.pieces).is_empty()
}
