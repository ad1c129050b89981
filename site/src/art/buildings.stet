// Draws each kind of piece.
import ../rules/piece { Deck, Piece, Side }
import ./fittings { Fittings }
import ./lens { Lens, Place, at, toward }
import ./masonry { arcade, landing, steps, stone_for }
import ./pen { Pen, Shape }

// One layer of a piece. Only a shaft has an upper one.
pub fn draw_layer(piece: Piece, deck: Deck, fittings: Fittings, lens: Lens) -> List<Shape> {
  var pen = Pen(lens, Place.of(piece.center(deck)))
  medium = piece.medium(:lower)
  arcade(edit pen, stone_for(medium))
  if piece.kind.form == :ramp {
    steps(edit pen, medium, piece.facing, fittings.has_fall)
  } else {
    landing(edit pen, medium, deck, fittings)
  }

  pen.shapes
}
