// A whole town as layers of shapes, in the order that they're painted.
import ../rules/network { Stop, Viewpoint }
import ../rules/painting
import ../rules/piece { Kind, Piece }
import ../rules/survey { Survey }
import ./buildings { draw_layer }
import ./fittings { fit_out }
import ./lens { Lens, Place }
import ./pen { Shape }

pub data Layer { stop: Stop, kind: Kind, shapes: List<Shape> }

pub fn draw_town(pieces: [Piece], survey: Survey, lens: Lens) -> List<Layer> {
  fittings = fit_out(pieces.size, survey)
  painting.layers(pieces, :front).map(stop => {
    piece = pieces[stop.piece]
    Layer {
      stop,
      kind: piece.kind,
      shapes: draw_layer(piece, stop.deck, fittings[stop.piece], lens),
    }
  })
}
