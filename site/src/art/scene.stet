// A whole town as layers of shapes, in the order that they're painted.
import ../rules/ledger { Ledger }
import ../rules/network { Stop }
import ../rules/painting
import ../rules/piece { Piece }
import ./buildings { draw_layer }
import ./figures { Figure, walker, wheel }
import ./fittings { fit_out }
import ./lens { Lens, Place }
import ./pen { Shape, sort_key }
import ./stroll { Stroll, strolls }

pub data Layer { stop: Stop, piece: Piece, is_turning: Bool, shapes: List<Shape> }

pub data Scene { lens: Lens, layers: List<Layer>, strolls: List<Stroll> }

pub fn Scene.of(ledger: Ledger, lens: Lens = Lens {}) -> Scene {
  // Each layer shows its own piece, which turns just if the survey counts it as turning.
  claim every layer in result.layers {
    layer.piece == ledger.pieces[layer.stop.piece]
      and layer.is_turning == ledger.survey.turning.has(layer.stop.piece)
  }

  (pieces, survey) = (ledger.pieces, ledger.survey)
  fittings = fit_out(pieces.size, survey)
  painted = painting.layers(pieces, ledger.viewpoint)
  layers = painted.map(stop => Layer {
    stop,
    piece: pieces[stop.piece],
    is_turning: survey.turning.has(stop.piece),
    shapes: draw_layer(pieces[stop.piece], stop.deck, fittings[stop.piece], lens),
  })

  Scene { lens, layers, strolls: strolls(pieces, painted, survey, ledger.errands) }
}

// For each layer, what to paint on top of it at this time.
pub fn Scene.figures(self, seconds: F64) -> List<List<Figure>> {
  claim result.size == @layers.size

  // Each wheel is drawn on its own layer, and one that isn't turning stays as it was at the start.
  claim every i, layer in @layers {
    if layer.piece.kind == :wheel {
      shown = if layer.is_turning { seconds } else { 0.0 }
      center = Place.of(layer.piece.center(:lower))
      result[i].size > 0
        and identical(result[i][0], wheel(center, layer.piece.facing, @lens, shown))
    }
  }

  var figures = List.filled(@layers.size, List<Figure>())
  for i, layer in @layers {
    if layer.piece.kind != :wheel { continue }
    center = Place.of(layer.piece.center(:lower))
    figures[i].push(
      wheel(center, layer.piece.facing, @lens, if layer.is_turning { seconds } else { 0.0 })
    )
  }

  walkers = @strolls.map(stroll => walker(stroll, @lens, seconds))
  for (figure, layer) in walkers.sorted_by(((it, _)) => sort_key(it.origin.y)) {
    figures[layer].push(figure)
  }

  figures
}
