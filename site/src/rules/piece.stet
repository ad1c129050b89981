// The pieces that a town is built from, and where their ends are.
import json { Json }
import ./grid { Direction, End, Medium, Point, Spot, are_opposed, cell, flight, flights_in_storey }

// A landing has an end on each side. A ramp has one at its foot, and one a flight higher at its
// head. A shaft is one landing above another. A porch has ends only on the two sides that can be
// seen. A crossing takes a path over a channel, without joining them. A hub has only drive ends.
pub type Form = landing | ramp | shaft | porch | crossing | hub

pub table Kind | form: Form | medium: Medium | label: Str {
  walkway      | :landing   | :path          | "Walkway"
  stair        | :ramp      | :path          | "Stair"
  tower        | :shaft     | :path          | "Tower"
  house        | :porch     | :path          | "House"
  channel      | :landing   | :water         | "Channel"
  cascade      | :ramp      | :water         | "Cascade"
  waterfall    | :shaft     | :water         | "Waterfall"
  wheel        | :ramp      | :water         | "Wheel"
  bridge       | :crossing  | :path          | "Bridge"
  axle         | :hub       | :drive         | "Axle"
  lift         | :shaft     | :path          | "Lift"
}

pub Kind is Json

// As in "a stair" or "an axle".
pub fn Kind.with_article(self) -> Text {
  if self == :axle { "an {@name}" } else { "a {@name}" }
}

pub type Coordinate = Int where -9999 <= it <= 9999

// In a shorter tower, what leaves the top would overlap what's behind the foot.
pub type Storeys = Int where 4 <= it <= 6

// Only a ramp, a shaft and a crossing have an upper deck. Drive ends belong to a piece's gearing,
// which is as high as its lower deck, and isn't joined to it.
pub type Deck = lower | upper | gearing

pub data Piece {
  kind: Kind,
  // These are the cell of its lower deck, and that deck's height in flights.
  x: Coordinate,
  y: Coordinate,
  z: Coordinate,
  // This is the way that a ramp climbs, or that a bridge's path runs.
  facing: Direction = :north_east,
  storeys: Storeys = 4,
  // A piece that came with a request can't be taken away.
  is_given: Bool = false,
}

pub Piece is Json

// One side of one deck of a piece.
pub data Side { deck: Deck, facing: Direction }

// How many flights its upper deck is above its lower one.
pub fn Piece.rise(self) -> Int {
  claim if @kind is :stair | :cascade | :wheel { result == 1 }
  claim if @kind is :tower | :waterfall | :lift { result == 3 * @storeys }
  claim if @kind is :walkway | :house | :channel | :bridge | :axle { result == 0 }

  match @kind.form {
    :ramp => 1
    :shaft => @storeys * flights_in_storey
    :landing | :porch | :crossing | :hub => 0
  }
}

// A deck's supposed height, in flights.
pub fn Piece.height(self, deck: Deck) -> Int {
  if deck == :upper { @z + @rise() } else { @z }
}

pub fn Piece.center(self, deck: Deck) -> Point {
  Point { x: @x * cell, y: @y * cell, z: @height(deck) * flight }
}

// The sides that have ends.
pub fn Piece.sides(self) -> List<Side> {
  claim every side: Side { result.has(side) == has_end(self, side) }

  @sides_of_form() + @drive_sides()
}

fn Piece.sides_of_form(self) -> List<Side> {
  match @kind.form {
    :hub => []
    :landing => all_round(:lower)
    :shaft => all_round(:lower) + all_round(:upper)
    :porch => all_round(:lower).filter(side => side.facing is :south_east | :south_west)
    :ramp => [
      Side { deck: :lower, facing: @facing.opposite() },
      Side { deck: :upper, facing: @facing },
    ]
    :crossing => Direction.all.map(facing => {
      is_along = facing == @facing or facing == @facing.opposite()
      Side { deck: if is_along { :upper } else { :lower }, facing }
    })
  }
}

pub fn Piece.drive_sides(self) -> List<Side> {
  match @kind {
    :axle | :lift => all_round(:gearing)
    :wheel => all_round(:gearing)
      .filter(side => side.facing != @facing and side.facing != @facing.opposite())
    else => []
  }
}

spec fn has_end(piece: Piece, side: Side) -> Bool {
  (is_lower, facing) = (side.deck == :lower, side.facing)
  if side.deck == :gearing {
    return piece.kind is :axle | :lift
      or (piece.kind == :wheel and facing.dx.abs() != piece.facing.dx.abs())
  }

  match piece.kind {
    :axle => false
    :walkway | :channel => is_lower
    :tower | :waterfall | :lift => true
    :house => is_lower and facing.dx + facing.dy > 0
    :stair | :cascade | :wheel => if is_lower {
      are_opposed(facing, piece.facing)
    } else {
      facing == piece.facing
    }
    :bridge => is_lower == (facing.dx.abs() != piece.facing.dx.abs())
  }
}

fn all_round(deck: Deck) -> List<Side> { Direction.all.map(facing => Side { deck, facing }) }

pub fn Piece.medium(self, deck: Deck) -> Medium {
  if deck == :gearing { return :drive }
  if @kind == :bridge and deck == :lower { :water } else { @kind.medium }
}

pub fn Piece.end(self, side: Side) -> End {
  // It's in the middle of that edge of the piece's cell, as high as its deck, and faces outward.
  claim result.point.x == 6 * @x + 3 * side.facing.dx
  claim result.point.y == 6 * @y + 3 * side.facing.dy
  claim result.point.z == 2 * if side.deck == :upper { @z + @rise() } else { @z }
  claim result.facing == side.facing
  claim (result.medium == :drive) == (side.deck == :gearing or @kind == :axle)
  claim (result.medium == :water)
    == ((@kind is :channel | :cascade | :waterfall | :wheel and side.deck != :gearing)
      or (@kind == :bridge and side.deck == :lower))

  center = @center(side.deck)
  point = Point {
    x: center.x + side.facing.dx * cell / 2,
    y: center.y + side.facing.dy * cell / 2,
    z: center.z,
  }

  End { point, facing: side.facing, medium: @medium(side.deck) }
}

// The middles of the parts of the screen that it takes up.
pub fn Piece.footprint(self) -> List<Spot> {
  base = @center(:lower)
  heights: List<Int> = match @kind.form {
    :ramp => [flight / 2]
    :shaft => List.filled_by(@storeys + 1, storey => storey * cell)
    :landing | :porch | :crossing | :hub => [0]
  }

  heights.map(up => Point { ..base, z: base.z + up }.spot())
}

// Two footprints may overlap on the screen by up to a third of a cell, as a stair's does the
// walkway's beside it. Roofs, walls, wheels and arches reach further, and may hide another piece.
pub fn Piece.crowds(self, other: Piece) -> Bool {
  claim result == any mine in 0..=top_storey(self) {
    any theirs in 0..=top_storey(other) {
      up = middle_height(self, mine) - middle_height(other, theirs)
      (6 * (@x - other.x) - up).abs() < 4 and (6 * (@y - other.y) - up).abs() < 4
    }
  }

  theirs = other.footprint()
  @footprint().any(a => theirs.any(b => (a.u - b.u).abs() < 4 and (a.v - b.v).abs() < 4))
}

spec fn top_storey(piece: Piece) -> Int {
  if piece.kind is :tower | :waterfall | :lift { piece.storeys } else { 0 }
}

// In sixths of a cell. A ramp's middle is halfway up it.
spec fn middle_height(piece: Piece, storey: Int) -> Int {
  2 * piece.z + 6 * storey + if piece.kind is :stair | :cascade | :wheel { 1 } else { 0 }
}

// The deck that someone ends up on, who comes in from this end and goes through the piece.
pub fn Piece.deck_beyond(self, end: End) -> Deck {
  if end.medium == :drive { return :gearing }
  is_entered_above = @sides().any(side => side.deck == :upper and @end(side).meets(end))
  if is_entered_above == (@rise() == 0) { :upper } else { :lower }
}
