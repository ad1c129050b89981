// What the player has chosen to build, and how it's fitted to an end.
import ./grid { Direction, End, cell, flight }
import ./piece { Coordinate, Kind, Piece, Storeys }

// Whether a ramp or a shaft leads up or down from the end that it's built on.
pub type Slope = up | down

pub data Tool { kind: Kind, slope: Slope = :up, storeys: Storeys = 4 }

// The piece that would carry on from this end, at the same supposed depth. It's none if the tool's
// pieces have no end that fits.
pub fn Tool.fitted_to(self, end: End) -> Piece? {
  is_reversed = @kind.form == :ramp and @slope == :down

  // A wheel's drive ends are at its sides, so its water runs across the way that's being built.
  ahead = if @kind == :wheel and end.medium == :drive {
    if end.facing.dx == 0 { Direction.north_west } else { Direction.north_east }
  } else {
    end.facing
  }

  facing = if @kind == :bridge and end.medium == :water {
    if end.facing.dx == 0 { :south_east } else { :north_east }
  } else if is_reversed {
    ahead.opposite()
  } else {
    ahead
  }

  unplaced = Piece { kind: @kind, x: 0, y: 0, z: 0, facing, storeys: @storeys }
  drop = if @slope == :down and end.medium != :drive { unplaced.rise() } else { 0 }
  piece = Piece {
    ..unplaced,
    x: try Coordinate.of((end.point.x + end.facing.dx * cell / 2) / cell),
    y: try Coordinate.of((end.point.y + end.facing.dy * cell / 2) / cell),
    z: try Coordinate.of(end.point.z / flight - drop),
  }

  if piece.sides().any(side => piece.end(side).meets(end)) { piece } else { none }
}

// The piece that would stand by itself on this cell of the ground.
pub fn Tool.standing_at(self, x: Int, y: Int) -> Piece? {
  Piece { kind: @kind, x: try Coordinate.of(x), y: try Coordinate.of(y), z: 0, storeys: @storeys }
}
