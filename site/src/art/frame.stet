// A rectangle of the picture.
import ../rules/piece { Piece }
import ./lens { Dot, Lens, Place }

pub data Frame { center: Dot, width: F64, height: F64 }

// How far a piece's drawing may reach from the centers of its decks.
const reach = 50.0
const reach_below = 85.0

fn reach_above(piece: Piece) -> F64 {
  if piece.kind.form is :shaft | :porch { 125.0 } else { 75.0 }
}

const margin = 30.0

// These keep a small town from being drawn huge.
const least_width = 560.0
const least_height = 400.0

// A frame that shows all of these pieces.
pub fn Frame.around(pieces: [Piece], lens: Lens = Lens {}) -> Frame {
  var xs = List<F64>(), ys = List<F64>()
  for piece in pieces {
    (foot, top) =
      (lens.project(Place.of(piece.center(:lower))), lens.project(Place.of(piece.center(:upper))))
    xs.extend([foot.x - reach, foot.x + reach])
    ys.extend([top.y - reach_above(piece), foot.y + reach_below])
  }

  (left, right) = (xs.min() else 0.0, xs.max() else 0.0)
  (top, bottom) = (ys.min() else 0.0, ys.max() else 0.0)
  Frame {
    center: Dot { x: left + right, y: top + bottom } / 2.0,
    width: max(right - left, least_width) + 2.0 * margin,
    height: max(bottom - top, least_height) + 2.0 * margin,
  }
}

pub fn Frame.corner(self) -> Dot { @center - Dot { x: @width, y: @height } / 2.0 }

// The frame that's this share of the way to another.
pub fn Frame.toward(self, other: Frame, share: F64) -> Frame {
  Frame {
    center: @center + (other.center - @center) * share,
    width: @width + (other.width - @width) * share,
    height: @height + (other.height - @height) * share,
  }
}
