// Where each walker is at any moment. Nobody has any state, since a walk repeats forever.
import ../rules/errand { Errand, is_merry }
import ../rules/network { Link, Stop }
import ../rules/painting { Footing, is_in_front, layer_under }
import ../rules/piece { Piece, Side }
import ../rules/survey { Survey, medium_of }
import ./buildings { bridge_height }
import ./cage { cage_corner, ride_seconds, round_seconds, wait_seconds }
import ./lens { Place, at }
import ./masonry { flight_height }
import ./towers { ladder_along }

// Pilgrims climb the endless stairs. A resident is `merry` if their errand is downhill both ways.
pub type Role = pilgrim | resident | merry

// A straight stretch, or a rest if it ends where it starts. `layer` is the one to paint it on.
pub data Leg {
  from: Place,
  to: Place,
  seconds: F64,
  footing: Footing,
  layer: Int,
  is_ride: Bool = false,
}

// `home` is the piece that it starts from, and `head_start` is a fraction of one round.
pub data Stroll { role: Role, home: Int, legs: List<Leg>, head_start: F64 = 0.0 }

pub spec fn stays_in_front(painted: [Stop], legs: [Leg]) -> Bool {
  every it in legs { is_in_front(painted, it.layer, it.footing) }
}

const pilgrims_per_loop = 3
const rest_seconds = 1.6

pub fn strolls(
  pieces: [Piece],
  painted: [Stop],
  survey: Survey,
  errands: [Errand],
) -> List<Stroll> {
  claim every stroll in result { stays_in_front(painted, stroll.legs) }

  var found = List<Stroll>()
  for endless in survey.endless {
    if medium_of(pieces, endless.circuit) != :path { continue }
    legs =
      endless.circuit.links.reversed().flat_map(link => legs_of(pieces, painted, link.reversed()))
    for i in 0..pilgrims_per_loop {
      found.push(Stroll {
        role: :pilgrim,
        home: 0,
        legs,
        head_start: F64(i) / F64(pilgrims_per_loop),
      })
    }
  }

  for home, piece in pieces {
    if piece.kind != :house { continue }
    found.push(resident(pieces, painted, home, errands.first_where(errand => errand.home == home)))
  }

  found
}

fn resident(pieces: [Piece], painted: [Stop], home: Int, errand: read Errand?) -> Stroll {
  claim stays_in_front(painted, result.legs)
  claim (result.role == :merry) == (errand is some(walked) and is_merry(walked))

  var legs: List<Leg> = [rest_at(pieces, painted, home)]
  outing = errand else return Stroll { role: :resident, home, legs }
  follow(edit legs, pieces, painted, outing.there)
  legs.push(rest_at(pieces, painted, outing.host))
  follow(edit legs, pieces, painted, outing.back)

  // A rider stays at home until the cages are back where they began, to keep in time with them.
  if legs.any(it => it.is_ride) {
    legs.push(Leg { ..rest_at(pieces, painted, home), seconds: time_until(0.0, legs) })
  }

  Stroll { role: if outing.is_downhill_both_ways() { :merry } else { :resident }, home, legs }
}

fn follow(edit legs: List<Leg>, pieces: [Piece], painted: [Stop], route: [Link]) {
  proved require stays_in_front(painted, legs)
  claim stays_in_front(painted, legs)

  for link in route {
    is_ride = link.facing is none and pieces[link.from.piece].kind == :lift
    more = if is_ride { ride(pieces, painted, link, legs) } else { legs_of(pieces, painted, link) }
    legs += more
  }
}

// How long it is from the end of these legs until the cages are next this far into their round.
fn time_until(moment: F64, legs: [Leg]) -> F64 {
  (round_seconds + moment - legs.sum(it => it.seconds) % round_seconds) % round_seconds
}

// A rider waits on the landing for the cage, steps in, rides, and steps out while it waits again.
fn ride(pieces: [Piece], painted: [Stop], link: Link, so_far: [Leg]) -> List<Leg> {
  claim stays_in_front(painted, result)

  footing = Footing { on: link.from.piece, beside: link.from.piece }
  layer = layer_under(painted, footing)
  (from, to) = (standing_place(pieces, link.from), standing_place(pieces, link.to))
  (boarding, alighting) = (from + cage_corner, to + cage_corner)
  cage_arrives = if link.from.deck == :lower { 0.0 } else { round_seconds / 2.0 }
  [
    Leg { from, to: from, seconds: time_until(cage_arrives, so_far), footing, layer },
    Leg { from, to: boarding, seconds: wait_seconds, footing, layer },
    Leg { from: boarding, to: alighting, seconds: ride_seconds, footing, layer, is_ride: true },
    Leg { from: alighting, to, seconds: wait_seconds, footing, layer },
  ]
}

fn rest_at(pieces: [Piece], painted: [Stop], house: Int) -> Leg {
  place = standing_place(pieces, Stop { piece: house, deck: :lower })
  footing = Footing { on: house, beside: house }
  Leg {
    from: place,
    to: place,
    seconds: rest_seconds,
    footing,
    layer: layer_under(painted, footing),
  }
}

// A join takes two legs, one on each piece, since the pieces may be far apart in depth.
fn legs_of(pieces: [Piece], painted: [Stop], link: Link) -> List<Leg> {
  claim stays_in_front(painted, result)

  leaving = Footing { on: link.from.piece, beside: link.to.piece }
  layer = layer_under(painted, leaving)
  (from, to) = (standing_place(pieces, link.from), standing_place(pieces, link.to))
  if link.facing is some(facing) {
    way_out = pieces[link.from.piece].end(Side { deck: link.from.deck, facing })
    way_in = pieces[link.to.piece].end(Side { deck: link.to.deck, facing: facing.opposite() })
    arriving = Footing { on: leaving.beside, beside: leaving.on }
    return [
      leg(from, Place.of(way_out.point), leaving, layer),
      leg(Place.of(way_in.point), to, arriving, layer),
    ]
  }

  // Both decks of a stair stand at its middle, so only a tower has anything left to climb.
  if pieces[link.from.piece].kind != :tower { return [] }
  to_ladder = at(ladder_along, 0.5, 0.0)
  (first_rung, last_rung) = (from + to_ladder, to + to_ladder)
  [
    leg(from, first_rung, leaving, layer),
    leg(first_rung, last_rung, leaving, layer),
    leg(last_rung, to, leaving, layer),
  ]
}

fn leg(from: Place, to: Place, footing: Footing, layer: Int) -> Leg {
  cells_a_second = if to.z > from.z { 0.6 } else if to.z < from.z { 1.2 } else { 0.9 }
  Leg { from, to, seconds: (to - from).length() / cells_a_second, footing, layer }
}

// Where someone stands who is on this deck.
pub fn standing_place(pieces: [Piece], stop: Stop) -> Place {
  piece = pieces[stop.piece]
  if piece.kind.form == :ramp {
    return Place.of(piece.center(:lower)) + at(0.0, 0.0, flight_height / 2.0)
  }

  Place.of(piece.center(stop.deck)) + match piece.kind {
    :house => at(0.32, 0.32, 0.0)
    :bridge if stop.deck == :upper => at(0.0, 0.0, bridge_height)
    else => Place {}
  }
}

// When the walker is halfway through their first ride, if they take one.
pub fn Stroll.mid_ride(self) -> F64? {
  first = try @legs.find_where(it => it.is_ride)
  @legs[..first].sum(it => it.seconds) + @legs[first].seconds / 2.0
}

// The leg that the walker is on at this time, and how far they've got along it.
pub fn Stroll.position(self, seconds: F64) -> (Leg, Place) {
  claim any it in @legs { identical(it, result.0) }

  round = @legs.sum(it => it.seconds)
  laps = seconds / round + @head_start
  var left = (laps - laps.floor()) * round
  for it in @legs {
    if left < it.seconds {
      return (it, it.from + (it.to - it.from) * (left / it.seconds))
    }

    left -= it.seconds
  }

  (@legs[0], @legs[0].from)
}
