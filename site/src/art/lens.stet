// Turns places in the town into points of the picture.
import ../rules/grid { Direction, Point, cell }

// The height in the picture of one storey.
pub const storey_height = 48.0

// Half the width of one cell.
pub const half_width: F64 = storey_height * 0.866_025_4

// A place in the town, or an offset from one, in cells.
pub data Place { x: F64 = 0.0, y: F64 = 0.0, z: F64 = 0.0 }
pub Place is vector

pub fn at(x: F64, y: F64, z: F64) -> Place { Place { x, y, z } }

pub fn Place.of(point: Point) -> Place { at(F64(point.x), F64(point.y), F64(point.z)) / F64(cell) }

// An offset that's measured along a direction and across it.
pub fn toward(facing: Direction, along: F64, across: F64, z: F64) -> Place {
  (dx, dy) = (F64(facing.dx), F64(facing.dy))
  at(along * dx - across * dy, along * dy + across * dx, z)
}

pub fn faces_the_eye(facing: Direction) -> Bool { facing.dx + facing.dy > 0 }

// The sign of `across` that's nearer the eye, for an offset `toward` this direction.
pub fn near_side(facing: Direction) -> F64 {
  if facing.dx - facing.dy > 0 { 1.0 } else { -1.0 }
}

pub fn Place.length(self) -> F64 { (@x * @x + @y * @y + @z * @z).sqrt() }

// A point of the picture, with y pointing down.
pub data Dot { x: F64 = 0.0, y: F64 = 0.0 }
pub Dot is vector

pub fn Dot.distance_to(self, other: Dot) -> F64 { (@x - other.x).hypot(@y - other.y) }

// As it's written in a path.
pub fn Dot.text(self) -> Text { "{@x.to_fixed(1)} {@y.to_fixed(1)}" }

// The cell of the ground that's drawn at this point, as seen from the front.
pub fn Dot.ground_cell(self) -> (Int, Int) {
  (across, down) = (@x / half_width / 2.0, @y / storey_height)
  (nearest_whole(down + across), nearest_whole(down - across))
}

fn nearest_whole(number: F64) -> Int { number.round().to_int_clamped(-1_000_000, 1_000_000) }

// The eye has walked `turn` radians round the pivot. With none, the town is seen from the front.
pub data Lens { turn: F64 = 0.0, pivot: Place = Place {} }

pub fn Lens.project(self, place: Place) -> Dot {
  (dx, dy) = (place.x - @pivot.x, place.y - @pivot.y)
  (sin, cos) = (@turn.sin(), @turn.cos())
  (x, y) = (@pivot.x + dx * cos + dy * sin, @pivot.y + dy * cos - dx * sin)
  Dot { x: (x - y) * half_width, y: ((x + y) / 2.0 - place.z) * storey_height }
}
