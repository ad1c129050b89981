// A whole town as layers of shapes, in the order that they're painted.
import ../rules/grid { Direction }
import ../rules/ledger { Ledger }
import ../rules/network { Stop }
import ../rules/painting
import ../rules/piece { Piece }
import ./buildings { draw_layer }
import ./figures { Figure, moving_part, walker }
import ./fittings { fit_out }
import ./lens { Lens }
import ./pen { Shape, sort_key }
import ./stroll { Stroll, stays_in_front, strolls }

// `driven` are the sides on which its piece is joined by drive.
pub data Layer {
  stop: Stop,
  piece: Piece,
  driven: List<Direction>,
  is_moving: Bool,
  shapes: List<Shape>,
}

// Its wheel, cog or cage at this time. One that isn't moving stays as it was at the start.
pub fn Layer.machine(self, lens: Lens, seconds: F64) -> Figure? {
  spec shown = if @is_moving { seconds } else { 0.0 }
  claim if @stop.deck == :lower { identical(result, moving_part(@piece, @driven, lens, shown)) }
  claim if result is some(figure) { figure.role is none }

  if @stop.deck != :lower { return none }
  moving_part(@piece, @driven, lens, if @is_moving { seconds } else { 0.0 })
}

pub type Scene {
  pub readonly lens: Lens,
  pub readonly layers: List<Layer>,
  pub readonly strolls: List<Stroll>,
}
  claim every stroll in @strolls { stays_in_front(stops_of(@layers), stroll.legs) }

spec fn stops_of(layers: [Layer]) -> [Stop] { layers.map(layer => layer.stop) }

pub fn Scene.of(ledger: Ledger, lens: Lens = Lens {}) -> Scene {
  // Every piece is drawn.
  claim every index in 0..ledger.pieces.size {
    any layer in result.layers { layer.stop == Stop { piece: index, deck: :lower } }
  }

  // Each layer shows its own piece, which moves just if the ledger has it turning, spinning or
  // running.
  claim every layer in result.layers {
    layer.piece == ledger.pieces[layer.stop.piece]
      and layer.is_moving
        == (ledger.survey.turning.has(layer.stop.piece)
          or ledger.power.spinning.has(layer.stop.piece)
          or ledger.power.running.has(layer.stop.piece))
  }

  (pieces, survey, power) = (ledger.pieces, ledger.survey, ledger.power)
  fittings = fit_out(pieces.size, survey)
  painted = painting.layers(pieces, ledger.viewpoint)
  layers = painted.map(stop => Layer {
    stop,
    piece: pieces[stop.piece],
    driven: fittings[stop.piece].driven_sides(),
    is_moving: survey.turning.has(stop.piece)
      or power.spinning.has(stop.piece)
      or power.running.has(stop.piece),
    shapes: draw_layer(pieces[stop.piece], stop.deck, fittings[stop.piece], lens),
  })

  Scene { lens, layers, strolls: strolls(pieces, painted, survey, ledger.errands) }
}

// For each layer, what to paint on top of it at this time.
pub fn Scene.figures(self, seconds: F64) -> List<List<Figure>> {
  claim result.size == @layers.size

  // Wherever a walker is drawn, it's in front of what they're using at that moment.
  claim every i, drawn in result {
    every figure in drawn {
      figure.role is none or any stroll in @strolls { @shows(stroll, figure, i, seconds) }
    }
  }

  // Nobody is left out, and there's nobody extra.
  claim every stroll in @strolls { is_among(result, walker(stroll, @lens, seconds)) }
  claim result.sum(walkers_among) == @strolls.size

  // Each wheel, cog and cage is drawn on its own layer, before anyone who's painted there.
  claim every i, layer in @layers {
    if layer.machine(@lens, seconds) is some(machine) {
      result[i].size > 0 and identical(result[i][0], machine)
    }
  }

  var figures = List.filled(@layers.size, List<Figure>())
  for i, layer in @layers { figures[i].push(layer.machine(@lens, seconds) else continue) }

  walkers = @strolls.map(stroll => walker(stroll, @lens, seconds))
  from_the_back = walkers.sorted_by(((it, _)) => sort_key(it.origin.y))
  for done, (figure, layer) in from_the_back {
    invariant figures.sum(walkers_among) == done
    invariant every placed in from_the_back[..done] { is_among(figures, placed) }

    figures[layer].push(figure)
  }

  figures
}

// The figure stands where this stroll has got to, and its layer is in front of their footing there.
spec fn Scene.shows(self, stroll: Stroll, figure: Figure, layer: Int, seconds: F64) -> Bool {
  (leg, place) = stroll.position(seconds)
  figure.role == stroll.role
    and identical(figure.origin, @lens.project(place))
    and painting.is_in_front(stops_of(@layers), layer, leg.footing)
}

// Whether this figure is drawn, and on this layer.
spec fn is_among(figures: List<List<Figure>>, placed: (Figure, Int)) -> Bool {
  0 <= placed.1 < figures.size and any drawn in figures[placed.1] { identical(drawn, placed.0) }
}

spec fn walkers_among(figures: List<Figure>) -> Int {
  figures.count(figure => figure.role is not none)
}
