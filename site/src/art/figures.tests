// How far down the picture the wheel's first spoke reaches. It starts out level, pointing upstream.
fn spoke_depth(facing: Direction, seconds: F64) -> F64 {
  shapes = wheel(Place {}, facing, Lens {}, seconds).shapes
  spokes =
    shapes.last_where(it => it.style == :line and it.material == :wood) else panic("it has spokes")
  first = spokes.path.split('M').list()[1]
  (first.cut_last(' ').1 else "").to_float() else panic("a spoke ends with a number")
}

test "a wheel's upstream side goes down, so its paddles move with the water" (facing: Direction) {
  expect spoke_depth(facing, 0.2) > spoke_depth(facing, 0.0)
}
