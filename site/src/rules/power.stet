// Which axles spin and which lifts run. Wheels, axles and lifts that are joined by drive are one
// works.
import ./network { Network, Stop }
import ./piece { Piece }
import ./route { can_reach, reachable }
import ./survey { Survey }

// `members` are positions among the town's pieces.
pub data Works { members: List<Int>, turning_wheels: Int, lifts: Int }

pub fn Works.can_lift(self) -> Bool { @turning_wheels >= @lifts }

pub data Power {
  // A works that has only wheels isn't among these.
  works: List<Works>,
  // These are the positions of the axles that spin, and of the lifts that run.
  spinning: List<Int>,
  running: List<Int>,
}

pub fn Power.of(pieces: [Piece], survey: Survey) -> Power {
  var all = List<Works>()
  for index, piece in pieces {
    if piece.kind is :axle | :lift and not all.any(works => works.members.has(index)) {
      all.push(works_around(pieces, survey, index))
    }
  }

  var spinning = List<Int>(), running = List<Int>()
  for index, piece in pieces {
    if piece.kind is not :axle | :lift { continue }
    works = all.first_where(it => it.members.has(index)) else panic("each has a works")
    if piece.kind == :axle and works.turning_wheels > 0 { spinning.push(index) }
    if piece.kind == :lift and works.can_lift() { running.push(index) }
  }

  Power { works: all, spinning, running }
}

fn gearing(piece: Int) -> Stop { Stop { piece, deck: :gearing } }

fn works_around(pieces: [Piece], survey: Survey, first: Int) -> Works {
  reached = Set.of(reachable(survey.network, gearing(first), :level))
  members = List.filled_by(pieces.size, index => index).filter(it => reached.has(gearing(it)))
  Works {
    turning_wheels: survey.turning.count(wheel => reached.has(gearing(wheel))),
    lifts: members.count(index => pieces[index].kind == :lift),
    members,
  }
}
