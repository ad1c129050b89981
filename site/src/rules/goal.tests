import ./mason { Mason, stair, walkway }
import ./old_town { old_town }
import ./piece { Piece }
import ./request { Request }
import ./samples { copy_of, hoist, lifted_belfries, penrose_stream, moved, one, penrose_stair }

fn meets(pieces: [Piece], goal: Goal) -> Bool { goal.is_met(Ledger.of(pieces)) }

test "a gain has to be reached, and by the right kind of loop" {
  expect meets(penrose_stair(), :endless_stair(3)) and not meets(penrose_stair(), :endless_stair(4))
  expect meets(penrose_stream(), :endless_stream(3))
    and not meets(penrose_stream(), :endless_stream(4))
  expect not meets(penrose_stream(), :endless_stair(3))
    and not meets(penrose_stair(), :endless_stream(3))
}

fn given(pieces: [Piece]) -> List<Piece> { pieces.map(piece => Piece { ..piece, is_given: true }) }

test "a given wheel has to turn, and two of them have to share a stream" {
  elsewhere = penrose_stream().map(piece => Piece { ..piece, x: piece.x + 20 })
  expect meets(given(penrose_stream()) + elsewhere, :one_loop_through_given(:wheel))
  expect not meets(given(penrose_stream()[..3]) + elsewhere, :one_loop_through_given(:wheel))
  expect not meets(given(penrose_stream() + elsewhere), :one_loop_through_given(:wheel))
}

test "a tower counts only if the loop climbs it" {
  var pieces = given(penrose_stair())
  pieces[0].kind = :tower
  expect Ledger.of(pieces).loops(:path).map(found => found.gain) == [3]
  expect not meets(pieces, :endless_stair(3)) and not meets(pieces, :one_loop_through_given(:tower))
}

test "a stair with more than four level pieces isn't restless, and one bridge isn't a knot" {
  expect not meets(old_town(), :restless_stair) and not meets(old_town(), :knot)
  bridge_given = old_town().map(piece => Piece { ..piece, is_given: piece.kind == :bridge })
  expect not meets(bridge_given, :knot) and not meets(old_town(), :no_stairs)
}

test "every given house needs a resident who walks downhill both ways, and no other house does" {
  hermitage = Piece { kind: :house, x: 30, y: 0, z: 0 }
  expect meets(given(old_town()) + [hermitage], :merry_residents)
  expect not meets(given(old_town() + [hermitage]), :merry_residents)
  expect not meets(old_town(), :merry_residents)
}

test "a given house's resident may visit a house that wasn't given" {
  var pieces = old_town()
  pieces[pieces.find_where(piece => piece.kind == :house) else panic("it has four")].is_given = true
  expect meets(pieces, :merry_residents)
}

// A ring with these many stairs on its four sides, and these many walkways after the first side's.
fn ring(stairs: [Int], spare_walkways: Int) -> List<Piece> {
  sides = stairs.map(count => List.filled(count, stair))
  Mason(:walkway)
    .lay(:south_east, sides[0] + List.filled(spare_walkways + 1, walkway))
    .lay(:south_west, sides[1] + [walkway])
    .lay(:north_west, sides[2] + [walkway])
    .lay(:north_east, sides[3]).pieces
}

test "a restless stair can't have a fifth level piece, or a side with no steps" {
  expect meets(ring([5, 5, 1, 1], 0), :restless_stair)
  for almost in [ring([3, 4, 1, 1], 1), ring([4, 6, 0, 2], 0)] {
    expect meets(almost, :endless_stair(9)) and not meets(almost, :restless_stair)
  }
}

test "the loop through the given pieces has to do the rest of a line itself" {
  stairs = given(penrose_stair()) + moved(ring([5, 5, 1, 1], 0), 20, -20)
  expect meets(stairs, :endless_stair(3)) and not meets(stairs, :endless_stair(4))
  expect not meets(stairs, :restless_stair)
  streams = given(penrose_stream()) + copy_of(:guild)
  expect meets(streams, :endless_stream(3)) and not meets(streams, :endless_stream(4))
}

test "one given slope that the loop leaves out is one too many" {
  (request, goal, kind) = each(
    (Request.missing_flight, Goal.endless_stair(6), Kind.stair),
    (:missing_flight, :endless_stair(6), :tower),
    (:restless, :restless_stair, :stair),
    (:great_fall, :endless_stream(18), :wheel),
    (:great_fall, :endless_stream(18), :waterfall),
    (:knot, :knot, :wheel),
    (:knot, :knot, :bridge),
  )
  spare = Piece { kind, x: 30, y: 0, z: 0 }
  expect meets(request.plan() + [spare], goal) and not meets(request.plan() + given([spare]), goal)
}

test "every given wheel has to turn and every given lift has to run, and no others" {
  for (kind, goal) in [(Kind.wheel, Goal.given_wheels_turn), (:lift, :given_lifts_run)] {
    spare = one(kind, 30, 0, 0)
    expect meets(given(hoist()) + spare, goal)
    expect not meets(given(hoist() + spare), goal) and not meets(hoist(), goal)
  }
}

test "every given resident has to depend on the given lifts, and one who doesn't is too many" {
  expect meets(given(lifted_belfries()) + copy_of(:both_ways), :lifted_residents)
  mixed = given(lifted_belfries() + copy_of(:both_ways))
  expect meets(mixed, :merry_residents) and not meets(mixed, :lifted_residents)
}

test "a lift of the player's own goes on running when the given ones are imagined to stand still" {
  own_lift = lifted_belfries().map(piece => Piece { ..piece, is_given: piece.kind != :lift })
  ledger = Ledger.of(own_lift + given(moved(hoist(), 20, -20)))
  expect Goal.given_lifts_run.is_met(ledger) and Goal.merry_residents.is_met(ledger)
  expect not Goal.lifted_residents.is_met(ledger)
}
