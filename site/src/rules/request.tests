import ./samples { Shortcuts, with_shortcuts }
import ./town { Town }

test "each request is met by its plan, and not by what it starts with" {
  request = each(Request.all)
  expect request.is_met(Ledger.of(Town.of(request.plan()).pieces))
  expect not request.is_met(Ledger.of(Town.of(request.given()).pieces))
}

test "no request could be met by a town as it really stands" {
  request = each(Request.all)
  expect not request.is_met(Ledger.of(request.plan(), viewpoint: :aside))
}

test "no earlier plan, built off to one side, answers a later request" {
  for later in Request.all {
    for earlier in Request.all[..Int(later)] {
      aside = earlier.plan().map(piece => Piece { ..piece, x: piece.x + 40, is_given: false })
      expect not later.is_met(Ledger.of(later.given() + aside))
    }
  }
}

test "a shortcut past one of the belfries doesn't spoil the loop through both" {
  shortcut = Piece { kind: :walkway, x: 3, y: 1, z: 12 }
  ledger = Ledger.of(Town.of(Request.belfries.plan() + [shortcut]).pieces)
  expect Request.belfries.is_met(ledger)
}

// A resident's walk and the ban on stairs can fairly be spoiled by building more.
fn loop_goals(request: Request) -> List<Goal> {
  request.goals().filter(goal => goal is not :merry_residents(_) | :no_stairs)
}

test "a loop that was asked for still counts, whatever is built round it and in any order" (
  shortcuts: Shortcuts,
) {
  for request in Request.all {
    pieces = with_shortcuts(request.plan(), shortcuts)
    for ledger in [Ledger.of(pieces), Ledger.of(pieces.reversed())] {
      for goal in loop_goals(request) { expect goal.is_met(ledger) }
    }
  }
}
