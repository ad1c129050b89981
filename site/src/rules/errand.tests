import ./mason { Mason, house, stair, stair_down, walkway }
import ./samples { Move, after_moves, penrose_stair }

fn errands_in(pieces: [Piece]) -> List<Errand> { errands(pieces, Network.of(pieces, :front)) }

fn rise_of(route: [Link]) -> Int { route.sum(link => link.rise) }

fn slopes_of(route: [Link]) -> List<Int> { route.map(link => link.rise).filter(rise => rise != 0) }

// The sample stair, with a house at its top corner and another at its right-hand one.
fn stair_with_houses() -> List<Piece> {
  penrose_stair()
    + [Piece { kind: :house, x: 0, y: -1, z: 0 }, Piece { kind: :house, x: 3, y: -1, z: 1 }]
}

test "neighbors on an endless stair walk downhill both ways" {
  found = errands_in(stair_with_houses())
  expect found.map(errand => (errand.home, errand.host)) == [(10, 11), (11, 10)]
  expect found.map(errand => (rise_of(errand.there), rise_of(errand.back))) == [(-2, -1), (-1, -2)]
  expect found.all(errand => errand.is_downhill_both_ways())
}

test "on an ordinary stair, one way is uphill" {
  plan = Mason(:house).lay(:south_east, [stair, walkway]).lay(:north_east, [house])
  found = errands_in(plan.pieces)
  expect found.map(errand => (rise_of(errand.there), rise_of(errand.back))) == [(1, -1), (-1, 1)]
  expect not found.any(errand => errand.is_downhill_both_ways())
}

test "a walk over a hump isn't downhill, though it drops on the way" {
  plan = Mason(:house).lay(:south_east, [stair, stair_down, walkway]).lay(:north_east, [house])
  found = errands_in(plan.pieces)
  expect found.map(errand => slopes_of(errand.there)) == [[1, -1], [1, -1]]
  expect not found.any(errand => errand.is_downhill_both_ways())
}

fn walk(rises: [Int]) -> List<Link> {
  rises.map(rise => Link { from: doorstep(0), to: doorstep(0), rise })
}

test "each way has to drop, and neither may climb, even to drop further" {
  downhill = walk([0, -1, 0])
  expect Errand { home: 0, host: 1, there: downhill, back: walk([-12]) }.is_downhill_both_ways()
  for other in [walk([]), walk([0]), walk([1]), walk([1, -1]), walk([-12, 1]), walk([1, -12])] {
    expect not Errand { home: 0, host: 1, there: downhill, back: other }.is_downhill_both_ways()
    expect not Errand { home: 0, host: 1, there: other, back: downhill }.is_downhill_both_ways()
  }
}

test "a level walk isn't downhill, and a lone house has no errand" {
  plan = Mason(:house).lay(:south_east, [walkway]).lay(:north_east, [house])
  expect errands_in(plan.pieces).map(errand => errand.is_downhill_both_ways()) == [false, false]
  expect errands_in(Mason(:house).pieces).is_empty()
}

test "a resident passes over a nearer house for one that's downhill both ways" {
  found = errands_in(stair_with_houses() + [Piece { kind: :house, x: -1, y: 0, z: 0 }])
  expect found.map(errand => (errand.home, errand.host)) == [(10, 11), (11, 10), (12, 11)]
}

test "nobody walks downhill both ways in a town as it really stands" (moves: List<Move>) {
  pieces = after_moves(stair_with_houses(), moves)
  expect not errands(pieces, Network.of(pieces, :aside)).any(it => it.is_downhill_both_ways())
}
