import ./ledger { Ledger }
import ./mason { Mason, house, stair, stair_down, walkway }
import ./samples {
  Move, after_moves, fewest_steps, housed_hoist, lifted_belfries, own, penrose_stair, with_lift_at,
  without,
}

fn errands_in(pieces: [Piece]) -> List<Errand> { errands(pieces, Network.of(pieces, :front)) }

fn rise_of(route: [Link]) -> Int { route.sum(link => link.rise) }

fn slopes_of(route: [Link]) -> List<Int> { route.map(link => link.rise).filter(rise => rise != 0) }

// The sample stair, with a house at its top corner and another at its right-hand one.
fn stair_with_houses() -> List<Piece> {
  penrose_stair()
    + [Piece { kind: :house, x: 0, y: -1, z: 0 }, Piece { kind: :house, x: 3, y: -1, z: 1 }]
}

test "neighbors on an endless stair walk downhill both ways" {
  found = errands_in(stair_with_houses())
  expect found.map(errand => (errand.home, errand.host)) == [(10, 11), (11, 10)]
  expect found.map(errand => (rise_of(errand.there), rise_of(errand.back))) == [(-2, -1), (-1, -2)]
  expect found.all(errand => errand.is_downhill_both_ways())
}

test "on an ordinary stair, one way is uphill" {
  plan = Mason(:house).lay(:south_east, [stair, walkway]).lay(:north_east, [house])
  found = errands_in(plan.pieces)
  expect found.map(errand => (rise_of(errand.there), rise_of(errand.back))) == [(1, -1), (-1, 1)]
  expect not found.any(errand => errand.is_downhill_both_ways())
}

test "a walk over a hump isn't downhill, though it drops on the way" {
  plan = Mason(:house).lay(:south_east, [stair, stair_down, walkway]).lay(:north_east, [house])
  found = errands_in(plan.pieces)
  expect found.map(errand => slopes_of(errand.there)) == [[1, -1], [1, -1]]
  expect not found.any(errand => errand.is_downhill_both_ways())
}

fn walk(rises: [Int]) -> List<Link> {
  rises.map(rise => Link { from: doorstep(0), to: doorstep(0), rise })
}

test "each way has to drop, and neither may climb, even to drop further" {
  downhill = walk([0, -1, 0])
  expect Errand { home: 0, host: 1, there: downhill, back: walk([-12]) }.is_downhill_both_ways()
  for other in [walk([]), walk([0]), walk([1]), walk([1, -1]), walk([-12, 1]), walk([1, -12])] {
    expect not Errand { home: 0, host: 1, there: downhill, back: other }.is_downhill_both_ways()
    expect not Errand { home: 0, host: 1, there: other, back: downhill }.is_downhill_both_ways()
  }
}

test "a level walk isn't downhill, and a lone house has no errand" {
  plan = Mason(:house).lay(:south_east, [walkway]).lay(:north_east, [house])
  expect errands_in(plan.pieces).map(errand => errand.is_downhill_both_ways()) == [false, false]
  expect errands_in(Mason(:house).pieces).is_empty()
}

test "a resident passes over a nearer house for one that's downhill both ways" {
  found = errands_in(stair_with_houses() + [Piece { kind: :house, x: -1, y: 0, z: 0 }])
  expect found.map(errand => (errand.home, errand.host)) == [(10, 11), (11, 10), (12, 11)]
}

test "nobody walks downhill both ways in a town as it really stands" (moves: List<Move>) {
  pieces = after_moves(stair_with_houses(), moves)
  expect not errands(pieces, Network.of(pieces, :aside)).any(it => it.is_downhill_both_ways())
}

test "two houses on one level stretch of an endless stair take the level way, and don't count" {
  pieces = penrose_stair()
    + [Piece { kind: :house, x: 0, y: -1, z: 0 }, Piece { kind: :house, x: -1, y: 0, z: 0 }]
  found = errands_in(pieces)
  expect found.map(errand => (errand.home, errand.host)) == [(10, 11), (11, 10)]
  expect found.all(errand => slopes_of(errand.there + errand.back).is_empty())
  expect not found.any(errand => errand.is_downhill_both_ways())
}

test "a house up a side stair can walk down to the endless one, but has to climb home" {
  branch = Mason(:walkway).lay(:north_west, [stair, house]).pieces[1..]
  found = errands_in(stair_with_houses() + branch)
  expect found.map(errand => errand.is_downhill_both_ways()) == [true, true, false]
  expect (found[2].host, slopes_of(found[2].there), slopes_of(found[2].back)) == (10, [-1], [1])
}

test "a resident takes a shortest way to the nearest easy visit, or else to the nearest house" (
  moves: List<Move>,
  doors: List<u8>,
) {
  start = each(penrose_stair(), lifted_belfries())
  pieces = after_moves(start, moves + doors.map(end => Move.build(end, :house, :up)))
  ledger = Ledger.of(pieces)
  (network, found) = (ledger.survey.network.with_rides(ledger.power.running), ledger.errands)
  houses = List.filled_by(pieces.size, index => index).filter(index => pieces[index].kind == :house)
  for home in houses {
    others = houses.filter(host => host != home)
    easy = others.filter(host => {
      steps_between(network, home, host, -99, 0) is not none
        and steps_between(network, host, home, -99, 0) is not none
        and steps_between(network, home, host, 0, 0) is none
    })

    (hosts, steepest) = if easy.is_empty() { (others, 99) } else { (easy, 0) }
    nearest = hosts.filter_map(host => steps_between(network, home, host, -99, steepest)).min()
    errand = found.first_where(it => it.home == home)
    expect errand?.there.size == nearest
    if errand is some(walked) {
      expect hosts.has(walked.host)
      expect walked.back.size == steps_between(network, walked.host, home, -99, steepest)
      expect easy.is_empty() or walked.is_downhill_both_ways()
    }
  }
}

fn steps_between(network: Network, home: Int, host: Int, least_rise: Int, most_rise: Int) -> Int? {
  links = network.links.filter(link => least_rise <= link.rise <= most_rise)
  fewest_steps(links, Stop { piece: home, deck: :lower }, Stop { piece: host, deck: :lower })
}

// How many lifts run, how many residents walk downhill both ways, and how many endless stairs there
// are.
fn tally(pieces: [Piece]) -> (Int, Int, Int) {
  ledger = Ledger.of(pieces)
  (ledger.power.running.size, ledger.merry_residents(), ledger.loops(:path).size)
}

test "a running lift spares the bell-ringers' knees, though their way round is no loop" {
  expect tally(with_lift_at(own(:belfries), 0, 1, 0)) == (0, 0, 0)
  expect tally(lifted_belfries()) == (1, 3, 0)
  ledger = Ledger.of(lifted_belfries())
  expect ledger.entries().map(it => it.title) == ["Endless stream"]
    and ledger.all_loops(:path).is_empty()
  expect tally(without(lifted_belfries(), -2, 1, 0)) == (0, 0, 0)
}

test "a ride goes either way, and is neither a climb nor a drop" {
  found = Ledger.of(housed_hoist()).errands
  expect found.map(errand => (errand.home, errand.host)) == [(21, 22), (22, 21)]
  for errand in found {
    expect (errand.there.size, errand.back.size) == (3, 3)
    expect slopes_of(errand.there + errand.back).is_empty() and not errand.is_downhill_both_ways()
  }
}

test "nobody rides a stopped lift, or from aside, and nobody walks along an axle" {
  expect Ledger.of(without(housed_hoist(), 3, -2, -1)).errands.is_empty()
  expect Ledger.of(housed_hoist(), viewpoint: :aside).errands.is_empty()
  street =
    Mason(:house).start_again(:axle, 0, 1).start_again(:walkway, 1, 1).start_again(:house, 1, 0)
  expect errands_in(street.pieces).is_empty()
}

test "a stopped lift is still a landing" {
  expect tally(with_lift_at(own(:both_ways), 0, 0, 0)) == (0, 2, 1)
}
