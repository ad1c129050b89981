// Which axles spin and which lifts run. Wheels, axles and lifts that are joined by drive are one
// works.
import ./network { Network, Stop }
import ./piece { Piece }
import ./route { can_reach, level_all_along, level_both_ways, reachable }
import ./survey { Survey }

// `members` are positions among the town's pieces.
pub data Works { members: List<Int>, turning_wheels: Int, lifts: Int }

pub fn Works.can_lift(self) -> Bool { @turning_wheels >= @lifts }

pub data Power {
  // A works that has only wheels isn't among these.
  works: List<Works>,
  // These are the positions of the axles that spin, and of the lifts that run.
  spinning: List<Int>,
  running: List<Int>,
}

// The two pieces are joined by drive, directly or through others.
spec fn are_coupled(network: Network, a: Int, b: Int) -> Bool {
  can_reach(network, gearing(a), gearing(b), :level)
}

// These two count what's in the same works as one piece, whatever order anything was built in.
spec fn turning_wheels_with(survey: Survey, piece: Int) -> Int {
  survey.turning.count(wheel => are_coupled(survey.network, piece, wheel))
}

spec fn lifts_with(pieces: [Piece], network: Network, piece: Int) -> Int {
  range_list(0, pieces.size)
    .count(other => pieces[other].kind == :lift and are_coupled(network, piece, other))
}

spec fn is_powered(pieces: [Piece], survey: Survey, lift: Int) -> Bool {
  0 <= lift < pieces.size
    and pieces[lift].kind == :lift
    and turning_wheels_with(survey, lift) >= lifts_with(pieces, survey.network, lift)
}

spec fn is_driven(pieces: [Piece], survey: Survey, axle: Int) -> Bool {
  0 <= axle < pieces.size and pieces[axle].kind == :axle and turning_wheels_with(survey, axle) > 0
}

spec fn is_counted_right(pieces: [Piece], survey: Survey, works: Works) -> Bool {
  every member in works.members {
    0 <= member < pieces.size
      and works.turning_wheels == turning_wheels_with(survey, member)
      and works.lifts == lifts_with(pieces, survey.network, member)
      and (pieces[member].kind != :lift or works.lifts > 0)
  }
}

pub fn Power.of(pieces: [Piece], survey: Survey) -> Power {
  claim every index: Int {
    result.running.has(index) == is_powered(pieces, survey, index)
  }

  claim every index: Int {
    result.spinning.has(index) == is_driven(pieces, survey, index)
  }

  claim every works in result.works { is_counted_right(pieces, survey, works) }

  // Nothing moves for free, and no lift is counted twice.
  claim if survey.turning.is_empty() { result.running.is_empty() and result.spinning.is_empty() }
  claim every later in 0..result.running.size {
    every earlier in 0..later { result.running[earlier] < result.running[later] }
  }

  var all = List<Works>()
  for index, piece in pieces {
    if piece.kind is :axle | :lift and not all.any(works => works.members.has(index)) {
      all.push(works_around(pieces, survey, index))
    }
  }

  var spinning = List<Int>(), running = List<Int>()
  for index, piece in pieces {
    invariant every other: Int {
      running.has(other) == (other < index and is_powered(pieces, survey, other))
    }

    // The prover finds this one by itself, but it's the other half of what the loop does.
    invariant every other: Int {
      spinning.has(other) == (other < index and is_driven(pieces, survey, other))
    }

    if piece.kind is not :axle | :lift { continue }
    works = all.first_where(it => it.members.has(index)) else panic("each has a works")
    if piece.kind == :axle and works.turning_wheels > 0 { spinning.push(index) }
    if piece.kind == :lift and works.can_lift() { running.push(index) }
  }

  Power { works: all, spinning, running }
}

fn gearing(piece: Int) -> Stop { Stop { piece, deck: :gearing } }

fn works_around(pieces: [Piece], survey: Survey, first: Int) -> Works {
  require 0 <= first < pieces.size
  claim result.members.has(first) and is_counted_right(pieces, survey, result)

  reached = Set.of(reachable(survey.network, gearing(first), :level))
  everything = List.filled_by(pieces.size, index => index)
  members = everything.filter(it => reached.has(gearing(it)))
  prove every member in members {
    turning_wheels_with(survey, member) == turning_wheels_with(survey, first)
      and lifts_with(pieces, survey.network, member) == lifts_with(pieces, survey.network, first)
  } by {
    share_a_works(survey.network, first, member)
  }

  turning_wheels = survey.turning.count(wheel => reached.has(gearing(wheel)))
  lifts = everything.count(index => pieces[index].kind == :lift and reached.has(gearing(index)))
  prove turning_wheels == turning_wheels_with(survey, first)
  prove everything == range_list(0, pieces.size)
  prove lifts == lifts_with(pieces, survey.network, first)
  Works { members, turning_wheels, lifts }
}

// A works is the same whichever of its pieces it's seen from.
proof fn share_a_works(network: Network, a: Int, b: Int) {
  claim if are_coupled(network, a, b) {
    every other: Int {
      are_coupled(network, a, other) == are_coupled(network, b, other)
    }
  }

  level_both_ways(network, gearing(a), gearing(b))
  prove every other: Int {
    if are_coupled(network, a, b) {
      are_coupled(network, a, other) == are_coupled(network, b, other)
    }
  } by {
    level_all_along(network, gearing(a), gearing(b), gearing(other))
  }
}
