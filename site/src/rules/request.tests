import ./grid { Direction }
import ./mason { Mason, walkway }
import ./samples { Shortcuts, copy_of, moved, one, own, with_shortcuts, without }
import ./town { Town }

test "each request is met by its plan, and not by what it starts with" {
  request = each(Request.all)
  expect request.is_met(Ledger.of(Town.of(request.plan()).pieces))
  expect not request.is_met(Ledger.of(Town.of(request.given()).pieces))
}

test "no request could be met by a town as it really stands" {
  request = each(Request.all)
  expect not request.is_met(Ledger.of(request.plan(), viewpoint: :aside))
}

test "no earlier plan, built off to one side, answers a later request" {
  for later in Request.all {
    for earlier in Request.all[..Int(later)] {
      aside = earlier.plan().map(piece => Piece { ..piece, x: piece.x + 40, is_given: false })
      expect not later.is_met(Ledger.of(later.given() + aside))
    }
  }
}

test "a shortcut past one of the belfries doesn't spoil the loop through both" {
  shortcut = Piece { kind: :walkway, x: 3, y: 1, z: 12 }
  ledger = Ledger.of(Town.of(Request.belfries.plan() + [shortcut]).pieces)
  expect Request.belfries.is_met(ledger)
}

// A resident's walk and the ban on stairs can fairly be spoiled by building more.
fn loop_goals(request: Request) -> List<Goal> {
  request.goals().filter(goal => goal is not :merry_residents | :lifted_residents | :no_stairs)
}

test "a loop that was asked for still counts, whatever is built round it and in any order" (
  shortcuts: Shortcuts,
) {
  for request in Request.all {
    pieces = with_shortcuts(request.plan(), shortcuts)
    for ledger in [Ledger.of(pieces), Ledger.of(pieces.reversed())] {
      for goal in loop_goals(request) { expect goal.is_met(ledger) }
    }
  }
}

// Which lines of the request's checklist are ticked.
fn ticks(request: Request, ledger: Ledger) -> List<Bool> {
  request.goals().map(goal => goal.is_met(ledger))
}

fn ledger_of(pieces: [Piece]) -> Ledger { Ledger.of(Town.of(pieces).pieces) }

// A bridge takes the path past the first house, and has no end for its door.
fn belfries_with_a_house_cut_off() -> List<Piece> {
  without(Request.belfries.plan(), 4, 1, 24)
    + [Piece { kind: :bridge, x: 4, y: 1, z: 24, facing: :south_east }]
}

test "all three bell-ringers have to be spared their knees" {
  ledger = ledger_of(belfries_with_a_house_cut_off())
  expect (ledger.merry_residents(), ledger.count(:house)) == (2, 3)
  expect ticks(:belfries, ledger) == [true, false] and not Request.belfries.is_met(ledger)
}

test "strangers who are housed elsewhere don't make up for a bell-ringer" {
  ledger = ledger_of(belfries_with_a_house_cut_off() + copy_of(:both_ways))
  expect (ledger.merry_residents(), ledger.count(:house)) == (4, 5)
  expect ticks(:belfries, ledger) == [true, false] and not Request.belfries.is_met(ledger)
}

test "a copy of a request's plan, built off to one side, ticks nothing" {
  request = each(Request.all)
  ledger = ledger_of(request.given() + copy_of(request))
  expect ticks(request, ledger) == request.goals().map(goal => goal == :no_stairs)
  expect not request.is_met(ledger)
  if request == :both_ways {
    expect (ledger.merry_residents(), ledger.count(:house)) == (2, 4)
  }
}

test "a copy of a request's plan, built off to one side, doesn't spoil an answer" {
  request = each(Request.all)
  ledger = ledger_of(request.plan() + copy_of(request))
  expect not ticks(request, ledger).has(false) and request.is_met(ledger)
}

type Gaps = List<u8> where it.size <= 3

// The request's plan, with one piece of its sketch left out for each choice.
fn unfinished(request: Request, gaps: Gaps) -> List<Piece> {
  var sketch = request.plan().filter(piece => not piece.is_given)
  for gap in gaps {
    if not sketch.is_empty() { _ = sketch.remove(Int(gap) % sketch.size) }
  }

  request.given() + sketch
}

test "what isn't joined to an answer changes no line of it, but for the ban on stairs" (
  gaps: Gaps,
  shortcuts: Shortcuts,
  stranger: Request,
) {
  set_time_limit(2m)
  for request in Request.all {
    answer = with_shortcuts(unfinished(request, gaps), shortcuts)
    (alone, in_company) = (ledger_of(answer), ledger_of(answer + copy_of(stranger)))
    for goal in request.goals() {
      is_spoiled = goal == :no_stairs and stranger.plan().any(piece => piece.kind == :stair)
      expect goal.is_met(in_company) == (goal.is_met(alone) and not is_spoiled)
    }
  }
}

fn channels(cells: [(Int, Int)]) -> List<Piece> {
  cells.map(((x, y)) => Piece { kind: :channel, x, y, z: 0 })
}

test "the Mayor's stream may have a way round the bridges, but it needs one under them" {
  bypass = channels([(-1, -3), (-2, -3), (-3, -3), (-4, -3), (-4, -4), (-4, -5), (-4, -6)])
  expect Request.knot.is_met(ledger_of(Request.knot.plan() + bypass))

  ledger = ledger_of(without(Request.knot.plan(), 0, -6, 0) + bypass)
  expect ledger.survey.turning.size == 2
  expect ticks(:knot, ledger) == [false, true, true] and not Request.knot.is_met(ledger)
}

test "the Mayor's stream is no knot unless the stair over its bridges is endless" {
  ledger = ledger_of(without(Request.knot.plan(), -2, -4, 0) + copy_of(:knot))
  expect ticks(:knot, ledger) == [false, true, false]
}

const with_lifts: List<Request> = [:granary, :doctor, :almshouses]

test "each request with lifts gives more than the last, and has more to build" {
  given = with_lifts.map(request => Ledger.of(request.given()))
  expect given.map(it => (it.count(:wheel), it.count(:lift), it.count(:house)))
    == [(1, 1, 0), (1, 1, 2), (1, 2, 3)]
  expect with_lifts.map(it => it.plan().size - it.given().size) == [26, 39, 48]
}

test "no line of a request with lifts is ticked by a copy of its plan that's moved by 30 and -30" {
  request = each(with_lifts)
  ledger = ledger_of(request.given() + moved(own(request), 30, -30))
  expect ledger.power.running.size > 0 and not ticks(request, ledger).has(true)
}

// The plan without the axles of its sketch, so that its wheels turn and its lifts don't run.
fn undriven(request: Request) -> List<Piece> {
  request.plan().filter(piece => piece.is_given or piece.kind != :axle)
}

test "a turning wheel ticks its own line, and no other" {
  request = each(with_lifts)
  expect ticks(request, ledger_of(undriven(request)))
    == request.goals().map(goal => goal == :given_wheels_turn)
}

test "the Trustees' one wheel doesn't run their two lifts" {
  cascade = Piece { kind: :cascade, x: -6, y: 4, z: -3, facing: :south_east }
  ledger = ledger_of(without(Request.almshouses.plan(), -6, 4, -3) + [cascade])
  expect ticks(:almshouses, ledger) == [true, false, false]
}

// A level way round the outside of the plan, from the first lift's foot to the last one's top. It
// makes an endless stair of the residents' path.
fn way_round(request: Request) -> List<Piece> {
  (start, lengths) = if request == :doctor {
    (Mason(:walkway, x: 9, y: 4, z: 2), [1, 7, 9, 11, 2])
  } else {
    (Mason(:walkway, x: 0, y: 1), [1, 5, 13, 16, 2])
  }

  var mason = start
  for i, facing in [Direction.south_west, :south_east, :north_east, :north_west, :south_west] {
    mason = mason.lay(facing, List.filled(lengths[i], walkway))
  }

  mason.pieces
}

test "residents who have an endless stair don't depend on the lifts, whether those run or not" {
  request = each(Request.doctor, Request.almshouses)
  for (pieces, do_lifts_run) in [(undriven(request), false), (request.plan(), true)] {
    ledger = ledger_of(pieces + way_round(request))
    expect ledger.loops(:path).size == 1 and ledger.merry_residents() == ledger.count(:house)
    expect ticks(request, ledger) == [true, do_lifts_run, false]
  }
}
