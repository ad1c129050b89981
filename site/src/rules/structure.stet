// A structure is a piece and everything that's joined to it, directly or through others.
import ./network { Link, Network, Stop, is_join }
import ./piece { Deck, Piece }

// Some end of one piece is joined to some end of the other.
spec fn are_neighbors(pieces: [Piece], a: Int, b: Int) -> Bool {
  any link: Link {
    is_join(pieces, :front, link) and link.from.piece == a and link.to.piece == b
  }
}

// Each of these pieces but the first is joined to an earlier one.
spec fn is_connected(pieces: [Piece], members: [Int]) -> Bool {
  every later in 1..members.size {
    any earlier in 0..later { are_neighbors(pieces, members[earlier], members[later]) }
  }
}

// None of these pieces has a link to any but those among `members`.
spec fn leads_only_to(network: Network, explored: [Int], members: [Int]) -> Bool {
  every link in network.links {
    if explored.has(link.from.piece) { members.has(link.to.piece) }
  }
}

// The positions of the pieces in the structure of the piece at `first`, as seen from the front.
pub fn structure_of(pieces: [Piece], first: Int) -> List<Int> {
  require 0 <= first < pieces.size
  claim result.first() == first
  claim every member in result { 0 <= member < pieces.size }

  // It has nothing that a chain of joins doesn't lead to, and no join leads out of it.
  claim is_connected(pieces, result)
  claim every link: Link {
    if is_join(pieces, :front, link) { result.has(link.from.piece) == result.has(link.to.piece) }
  }

  network = Network.of(pieces, :front)
  var members: List<Int> = [first], next = 0
  while next < members.size {
    invariant every member in members { 0 <= member < pieces.size }
    invariant is_connected(pieces, members)
    invariant leads_only_to(network, members[..next], members)

    exits = exits_of(network, members[next])
    spec known = members
    for at, link in exits {
      invariant known.size <= members.size and members[..known.size] == known
      invariant every member in members { 0 <= member < pieces.size }
      invariant is_connected(pieces, members)
      invariant every done in exits[..at] { members.has(done.to.piece) }

      if not members.has(link.to.piece) {
        prove is_join(pieces, :front, link) and are_neighbors(pieces, members[next], link.to.piece)
        members.push(link.to.piece)
      }
    }

    next += 1
  }

  members
}

// Every deck counts, even where there's no way between them, as in a bridge.
fn exits_of(network: Network, piece: Int) -> List<Link> {
  claim every link: Link {
    result.has(link) == (network.links.has(link) and link.from.piece == piece)
  }

  Deck.all.flat_map(deck => network.exits_from(Stop { piece, deck }))
}
