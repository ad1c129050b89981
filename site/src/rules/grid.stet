// The town's grid, how it falls on the screen, and when two ends meet.
//
// Lengths are whole sixths of a cell, so that "exactly" needs no tolerance. The middle of a cell's
// edge is three sixths from its center, and a flight of stairs climbs two.
import json { Json }

pub const cell = 6
pub const flight = 2
pub const flights_in_storey = 3

// These are named for where they lead on the screen.
pub table Direction | dx: Int | dy: Int | label: Str {
  north_east        | 0       | -1      | "north-east"
  south_east        | 1       | 0       | "south-east"
  south_west        | 0       | 1       | "south-west"
  north_west        | -1      | 0       | "north-west"
}

pub Direction is Json

pub table Direction.opposite(self) -> Direction {
  :north_east => :south_west
  :south_east => :north_west
  :south_west => :north_east
  :north_west => :south_east
}

// Where something is supposed to be. The eye looks down the diagonal, along which all three
// coordinates grow together.
pub data Point { x: Int, y: Int, z: Int }

// Where something is on the screen, given as the point of the ground that it would hide.
pub data Spot { u: Int, v: Int }

pub fn Point.spot(self) -> Spot { Spot { u: @x - @z, v: @y - @z } }

// What an end carries.
pub type Medium = path | water | drive

// The middle of an edge where a piece can be joined. It faces out of its piece.
pub data End { point: Point, facing: Direction, medium: Medium }

pub fn End.meets(self, other: End) -> Bool {
  claim result
    == (are_in_line(@point, other.point)
      and are_opposed(@facing, other.facing)
      and @medium == other.medium)

  @point.spot() == other.point.spot()
    and @facing == other.facing.opposite()
    and @medium == other.medium
}

// One point is straight behind the other, at any distance.
spec fn are_in_line(a: Point, b: Point) -> Bool { a.x - b.x == a.y - b.y == a.z - b.z }

pub spec fn are_opposed(a: Direction, b: Direction) -> Bool {
  a.dx + b.dx == 0 and a.dy + b.dy == 0
}

// Moving an end toward the eye or away from it never makes or breaks a join.
pub proof fn depth_is_ignored(end: End, moved: End, other: End) {
  require are_in_line(end.point, moved.point)
  require end.facing == moved.facing and end.medium == moved.medium
  claim end.meets(other) == moved.meets(other)
  claim end.meets(other) == other.meets(end)
}
