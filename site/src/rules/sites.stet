// Where a tool could build next, and how a piece there would fit.
import ./grid { End, flight }
import ./network { Network, openings }
import ./piece { Piece }
import ./tool { Tool }
import ./town { Town }

// A piece that could be built, and the end that it would be built on, unless it would stand alone.
pub data Site { piece: Piece, from: End? }

// The ends that aren't joined to anything.
pub fn loose_ends(pieces: [Piece], network: Network) -> List<End> {
  openings(pieces).filter(it => network.neighbor(it.stop, it.end.facing) is none).map(it => it.end)
}

pub fn sites(town: Town, loose: [End], tool: Tool) -> List<Site> {
  loose.filter_map(end => {
    // A lift fits both ends on a side of another's foot. It goes by the path, which can lead down.
    if tool.kind == :lift and end.medium == :drive and loose.has(End { ..end, medium: :path }) {
      return none
    }

    piece = try tool.fitted_to(end)
    if town.has_room_for(piece) { Site { piece, from: end } } else { none }
  })
}

// The ends of this piece that would meet a loose end.
pub fn meeting_ends(piece: Piece, loose: [End]) -> List<End> {
  piece.sides().map(side => piece.end(side)).filter(end => loose.any(other => end.meets(other)))
}

// How many flights higher this piece would have to be for one of its loose ends to meet another,
// if that's only one or two. It's negative if the piece is too high.
pub fn near_miss(piece: Piece, loose: [End]) -> Int? {
  for flights in [1, -1, 2, -2] {
    for side in piece.sides() {
      end = piece.end(side)
      var moved = copy end
      moved.point.z += flights * flight
      if loose.has(end) and loose.any(other => moved.meets(other)) { return flights }
    }
  }

  none
}
