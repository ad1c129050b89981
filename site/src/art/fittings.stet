// What a piece's drawing needs to know about the rest of the town.
import ../rules/grid { Direction }
import ../rules/piece { Deck, Side }
import ../rules/survey { Survey }

pub data Fittings {
  joined: List<Side> = [],
  // These are the sides by which endless loops come in and go out, as they run downhill.
  inflows: List<Side> = [],
  outflows: List<Side> = [],
  // This is whether an endless loop falls inside the piece.
  has_fall: Bool = false,
  // The lamps are lit whenever a wheel is turning.
  is_lit: Bool = false,
}

// The sides of one deck that an endless loop passes through.
pub fn Fittings.busy_sides(self, deck: Deck) -> List<Side> {
  (@inflows + @outflows).filter(side => side.deck == deck)
}

// The sides on which it's joined by drive.
pub fn Fittings.driven_sides(self) -> List<Direction> {
  @joined.filter(side => side.deck == :gearing).map(side => side.facing)
}

pub fn fit_out(piece_count: Size, survey: Survey) -> List<Fittings> {
  var all = List.filled(piece_count, Fittings { is_lit: not survey.turning.is_empty() })
  for link in survey.network.links {
    facing = link.facing else continue
    all[link.from.piece].joined.push(Side { deck: link.from.deck, facing })
  }

  for link in Set.of(survey.endless.flat_map(found => found.circuit.links)) {
    if link.facing is some(facing) {
      all[link.from.piece].outflows.push(Side { deck: link.from.deck, facing })
      all[link.to.piece].inflows.push(Side { deck: link.to.deck, facing: facing.opposite() })
    } else {
      all[link.from.piece].has_fall = true
    }
  }

  all
}
