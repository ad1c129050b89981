// A structure is a piece and everything that's joined to it, directly or through others.
import ./network { Network, Stop }
import ./piece { Deck, Piece }

// The positions of the pieces in the structure of the piece at `first`, as seen from the front.
pub fn structure_of(pieces: [Piece], first: Int) -> List<Int> {
  require 0 <= first < pieces.size

  network = Network.of(pieces, :front)
  var members: List<Int> = [first], next = 0
  while next < members.size {
    // Every deck counts, even where there's no way between them, as in a bridge.
    for deck in Deck.all {
      for link in network.exits_from(Stop { piece: members[next], deck }) {
        if not members.has(link.to.piece) { members.push(link.to.piece) }
      }
    }

    next += 1
  }

  members
}
