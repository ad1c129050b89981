import ./grid { Direction }
import ./piece { Side }

const start = Piece { kind: :walkway, x: -2, y: 5, z: 7 }

fn end_of(piece: Piece, facing: Direction) -> End { piece.end(Side { deck: :lower, facing }) }

test "a stair leads up or down from the end that it's built on" {
  end = end_of(start, :south_east)
  expect Tool { kind: :stair }.fitted_to(end)
    == Piece { kind: :stair, x: -1, y: 5, z: 7, facing: :south_east }
  expect Tool { kind: :stair, slope: :down }.fitted_to(end)
    == Piece { kind: :stair, x: -1, y: 5, z: 6, facing: :north_west }
}

test "a tower that leads down has its top at the end" {
  tool = Tool { kind: :tower, slope: :down, storeys: 4 }
  tower = tool.fitted_to(end_of(start, :north_east)) else panic("a tower fits any path")
  expect (tower.x, tower.y, tower.height(:lower), tower.height(:upper)) == (-2, 4, -5, 7)
}

const hub = Piece { ..start, kind: :axle }

fn drive_of(piece: Piece, facing: Direction) -> End { piece.end(Side { deck: :gearing, facing }) }

test "only axles, wheels and lifts fit drive, and their lower end is level with it" (
  tool: Tool,
  facing: Direction,
) {
  piece = tool.fitted_to(drive_of(hub, facing))
  expect (piece is not none) == (tool.kind is :axle | :wheel | :lift)
  if piece is some(built) {
    expect (built.x, built.y, built.z) == (hub.x + facing.dx, hub.y + facing.dy, hub.z)
  }
}

test "a wheel that's built on drive can be made to climb either way across it" {
  end = drive_of(hub, :south_east)
  expect Tool { kind: :wheel }.fitted_to(end)?.facing == :north_east
  expect Tool { kind: :wheel, slope: :down }.fitted_to(end)?.facing == :south_west
}

test "a house fits only where its door can be seen" (facing: Direction) {
  fits = Tool { kind: :house }.fitted_to(end_of(start, facing)) is not none
  expect fits == (facing is :north_east | :north_west)
}

test "paths fit paths, water fits water, and a bridge fits both" (tool: Tool, facing: Direction) {
  if tool.kind == :house { return }
  for kind in [Kind.walkway, Kind.channel] {
    from = Piece { ..start, kind }
    piece = tool.fitted_to(end_of(from, facing))
    expect (piece is not none) == (tool.kind == :bridge or tool.kind.medium == kind.medium)
  }
}
