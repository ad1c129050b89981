// Which decks lead to which, and by what rise.
import ./grid { Direction, End }
import ./piece { Deck, Piece, Side }

// From the front, ends join wherever they meet on the screen. From anywhere else, only those that
// really touch still seem to.
pub type Viewpoint = front | aside

// One deck of one of a town's pieces.
pub data Stop { piece: Int, deck: Deck }

// An end, and the deck that it belongs to.
pub data Opening { stop: Stop, end: End }

// One step. It crosses a join by the side that `facing` names, which is always level, or else it
// goes up or down inside one piece. The rise is in flights, and is negative for a fall.
pub data Link { from: Stop, to: Stop, rise: Int = 0, facing: Direction? = none }

// The same step, taken the other way.
pub fn Link.reversed(self) -> Link {
  Link { from: @to, to: @from, rise: -@rise, facing: @facing.map(it => it.opposite()) }
}

pub fn openings(pieces: [Piece]) -> List<Opening> {
  claim every opening in result { is_opening_of(pieces, opening) }
  claim every index, piece in pieces {
    every side in piece.sides() { result.has(opening_at(index, piece, side)) }
  }

  var found = List<Opening>()
  for index, piece in pieces {
    for side in piece.sides() { found.push(opening_at(index, piece, side)) }
  }

  found
}

fn opening_at(index: Int, piece: Piece, side: Side) -> Opening {
  Opening { stop: Stop { piece: index, deck: side.deck }, end: piece.end(side) }
}

spec fn is_opening_of(pieces: [Piece], opening: Opening) -> Bool {
  index = opening.stop.piece
  side = Side { deck: opening.stop.deck, facing: opening.end.facing }
  0 <= index < pieces.size
    and pieces[index].sides().has(side)
    and opening.end == pieces[index].end(side)
}

fn are_joined(a: End, b: End, viewpoint: Viewpoint) -> Bool {
  claim if viewpoint == :front { result == a.meets(b) }
  claim if viewpoint == :aside { result == (a.meets(b) and a.point.z == b.point.z) }

  a.meets(b) and (viewpoint == :front or a.point == b.point)
}

fn link_across(a: Opening, b: Opening) -> Link {
  Link { from: a.stop, to: b.stop, facing: a.end.facing }
}

// A link each way for every two ends that meet, and no others.
fn joins(ends: [Opening], viewpoint: Viewpoint) -> List<Link> {
  claim every link in result {
    any a in ends {
      any b in ends {
        are_joined(a.end, b.end, viewpoint) and link == link_across(a, b)
      }
    }
  }

  claim every a in ends {
    every b in ends {
      if are_joined(a.end, b.end, viewpoint) { result.has(link_across(a, b)) }
    }
  }

  var links = List<Link>()
  for a in ends {
    for b in ends {
      if are_joined(a.end, b.end, viewpoint) { links.push(link_across(a, b)) }
    }
  }

  links
}

// A link each way between the two decks of every ramp and shaft. A lift has no ladder.
fn climbs(pieces: [Piece]) -> List<Link> {
  claim every link in result { is_climb(pieces, link) }
  claim every link: Link {
    if is_climb(pieces, link) { result.has(link) }
  }

  var links = List<Link>()
  for index, piece in pieces {
    if piece.rise() == 0 or piece.kind == :lift { continue }
    (lower, upper) = (Stop { piece: index, deck: :lower }, Stop { piece: index, deck: :upper })
    links.push(Link { from: lower, to: upper, rise: piece.rise() })
    links.push(Link { from: upper, to: lower, rise: -piece.rise() })
  }

  links
}

spec fn is_climb(pieces: [Piece], link: Link) -> Bool {
  0 <= link.from.piece < pieces.size
    and pieces[link.from.piece].kind != :lift
    and link.to.piece == link.from.piece
    and link.facing is none
    and link.from.deck != :gearing
    and link.to.deck != :gearing
    and link.rise != 0
    and link.rise == height_of(pieces, link.to) - height_of(pieces, link.from)
}

pub spec fn height_of(pieces: [Piece], stop: Stop) -> Int { pieces[stop.piece].height(stop.deck) }

// Whether the link leaves by an end of one piece, and arrives by an end of another that meets it.
pub spec fn is_join(pieces: [Piece], viewpoint: Viewpoint, link: Link) -> Bool {
  facing = link.facing else return false
  (from, to) = (link.from.piece, link.to.piece)
  way_out = Side { deck: link.from.deck, facing }
  way_in = Side { deck: link.to.deck, facing: facing.opposite() }
  0 <= from < pieces.size
    and 0 <= to < pieces.size
    and link.rise == 0
    and pieces[from].sides().has(way_out)
    and pieces[to].sides().has(way_in)
    and are_joined(pieces[from].end(way_out), pieces[to].end(way_in), viewpoint)
}

pub spec fn is_step(pieces: [Piece], viewpoint: Viewpoint, link: Link) -> Bool {
  is_join(pieces, viewpoint, link) or is_climb(pieces, link)
}

pub type Network { pub readonly links: List<Link>, exits: Map<Stop, List<Link>> }
  claim every stop, found in @exits {
    every link in found { link.from == stop and @links.has(link) }
  }
  claim every link in @links { @exits.get(link.from) is some(found) and found.has(link) }
  // Every step can be taken back.
  claim every link in @links { @links.has(link.reversed()) }

pub fn Network.of(pieces: [Piece], viewpoint: Viewpoint) -> Network {
  claim every link in result.links { is_step(pieces, viewpoint, link) }
  claim every link: Link {
    if is_step(pieces, viewpoint, link) { result.links.has(link) }
  }

  // No step takes a walker into the water or along an axle, or water onto a path.
  claim every link in result.links {
    pieces[link.from.piece].medium(link.from.deck) == pieces[link.to.piece].medium(link.to.deck)
  }

  Network.indexing(joins(openings(pieces), viewpoint) + climbs(pieces))
}

// Whether the link goes between the foot and the top of one of these lifts. A ride is level.
pub spec fn is_ride(lifts: [Int], link: Link) -> Bool {
  lifts.has(link.from.piece)
    and link.to.piece == link.from.piece
    and (link.from.deck, link.to.deck) is (:lower, :upper) | (:upper, :lower)
    and link.facing is none
    and link.rise == 0
}

// The ways that residents have while these lifts run. Nobody else rides.
pub fn Network.with_rides(self, lifts: [Int]) -> Network {
  claim every link: Link {
    result.links.has(link) == (@links.has(link) or is_ride(lifts, link))
  }

  var rides = List<Link>()
  for lift in lifts {
    (foot, top) = (Stop { piece: lift, deck: :lower }, Stop { piece: lift, deck: :upper })
    rides.push(Link { from: foot, to: top })
    rides.push(Link { from: top, to: foot })
  }

  Network.indexing(@links + rides)
}

fn Network.indexing(take links: List<Link>) -> Network {
  proved require every link in links { links.has(link.reversed()) }
  claim result.links == links

  var exits = Map<Stop, List<Link>>()
  for link in links { exits.get_or_insert(link.from, []).push(link) }
  Network { links, exits }
}

pub fn Network.exits_from(self, stop: Stop) -> List<Link> {
  claim every link in result { link.from == stop and @links.has(link) }
  claim every link in @links {
    if link.from == stop { result.has(link) }
  }

  @exits.get(stop) else []
}

// The deck that's joined to this side of a stop, if there is one.
pub fn Network.neighbor(self, stop: Stop, facing: Direction) -> Stop? {
  claim if result is some(next) {
    any link in @links {
      link.from == stop and link.facing == facing and link.to == next
    }
  }

  claim if result is none {
    every link in @links { link.from != stop or link.facing != facing }
  }

  (try @exits_from(stop).first_where(link => link.facing == facing)).to
}
