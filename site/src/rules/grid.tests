const doorstep = End { point: Point { x: 3, y: 0, z: 0 }, facing: :south_east, medium: :path }

fn opposite_at(x: Int, y: Int, z: Int) -> End {
  End { point: Point { x, y, z }, facing: :north_west, medium: :path }
}

test "ends meet when one is straight behind the other, however far" {
  expect doorstep.meets(opposite_at(3, 0, 0))
  expect doorstep.meets(opposite_at(9, 6, 6))
  expect doorstep.meets(opposite_at(-597, -600, -600))
}

test "a miss by a single flight is a miss" {
  expect not doorstep.meets(opposite_at(3, 0, flight))
  expect not doorstep.meets(opposite_at(9, 6, 6 - flight))
}

test "ends have to face each other, and carry the same thing" {
  for facing in Direction.all {
    expect doorstep.meets(End { ..doorstep, facing }) == (facing == :north_west)
  }

  expect not doorstep.meets(End { ..opposite_at(3, 0, 0), medium: :water })
}
