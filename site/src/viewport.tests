// Any edge is a multiple of eight, so a grid of that size misses no gap that has any width.
fn on_grid(numbers: (u8, u8, u8, u8)) -> Bounds {
  (left, top, width, height) = numbers
  Bounds.from_corner(
    8.0 * F64(left % 16),
    8.0 * F64(top % 16),
    8.0 * F64(width % 32),
    8.0 * F64(height % 32),
  )
}

test "a clear pixel is found whenever any part of the stage shows" (
  stage: (u8, u8, u8, u8),
  window: (u8, u8, u8, u8),
  trays: [(u8, u8, u8, u8); 3],
  x: i16,
  y: i16,
) {
  viewport = Viewport { stage: on_grid(stage), window: on_grid(window), trays: trays.map(on_grid) }
  grid = List.filled_by(48 * 48, i => Pixel { x: F64(i % 48 * 8 + 4), y: F64(i / 48 * 8 + 4) })
  found = viewport.nearest_clear(Pixel { x: F64(x), y: F64(y) })
  expect match found {
    some(pixel) => viewport.shows(pixel)
    none => not grid.any(pixel => viewport.shows(pixel))
  }
}

test "a pixel that's under a tray goes out by the nearest side that has room" {
  stage = on_grid((0, 0, 31, 31))
  viewport = Viewport { stage, window: stage, trays: [on_grid((2, 2, 15, 5))] }
  expect viewport.nearest_clear(Pixel { x: 60.0, y: 20.0 }) == Pixel { x: 60.0, y: 97.0 }
}
