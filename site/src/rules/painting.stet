// The order in which a town is painted, and where a walker goes in it.
//
// No true depth could order an impossible town. So from the front it's painted from the top of the
// screen down, which makes every two neighbors look right, whatever the whole adds up to.
import ./network { Stop, Viewpoint }
import ./piece { Piece }

// The layers to paint, from the back. Each piece is one, except that a shaft's top is painted apart
// from its foot, since what's in front of the one may be behind the other.
pub fn layers(pieces: [Piece], viewpoint: Viewpoint) -> List<Stop> {
  claim every index in 0..pieces.size { result.has(Stop { piece: index, deck: :lower }) }
  claim every index, piece in pieces {
    if piece.kind.form == :shaft { result.has(Stop { piece: index, deck: :upper }) }
  }

  var found = List<Stop>()
  for index, piece in pieces {
    found.push(Stop { piece: index, deck: :lower })
    if piece.kind.form == :shaft { found.push(Stop { piece: index, deck: :upper }) }
  }

  found.sorted_by(stop => nearness(pieces[stop.piece], stop, viewpoint))
}

fn nearness(piece: Piece, stop: Stop, viewpoint: Viewpoint) -> (Int, Int, Int) {
  center = piece.center(stop.deck)
  if viewpoint == :aside { return (center.x, center.y, center.z) }
  spot = if piece.kind.form == :shaft { center.spot() } else { piece.footprint()[0] }
  (spot.u + spot.v, spot.u, 0)
}

// The pieces that a walker is using: the one underfoot, and the one across the nearest join.
pub data Footing { on: Int, beside: Int }

// Whatever is painted on top of this layer is in front of all of both pieces.
pub spec fn is_in_front(painted: [Stop], layer: Int, footing: Footing) -> Bool {
  0 <= layer < painted.size and every later in layer + 1..painted.size {
    painted[later].piece != footing.on and painted[later].piece != footing.beside
  }
}

// The layer that a walker is painted on top of. No later layer has any of what they're using.
pub fn layer_under(painted: [Stop], footing: Footing) -> Int {
  claim is_in_front(painted, result, footing)
  claim painted[result].piece == footing.on or painted[result].piece == footing.beside

  painted.find_last_where(layer => layer.piece == footing.on or layer.piece == footing.beside)
    else panic("every piece has a layer")
}
