test "a point is drawn just where its spot says, whatever its depth" (x: i8, y: i8, z: i8) {
  point = Point { x, y, z }
  spot = point.spot()
  expected = Dot { x: F64(spot.u - spot.v) * 6.928_203, y: F64(spot.u + spot.v) * 4.0 }
  expect Lens {}.project(Place.of(point)).distance_to(expected) < 0.01
}

test "the ground cell under a dot is the one that's drawn there" (x: i8, y: i8) {
  expect Lens {}.project(at(F64(x) + 0.4, F64(y) - 0.4, 0.0)).ground_cell() == (Int(x), Int(y))
}
