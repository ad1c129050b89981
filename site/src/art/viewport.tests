// Any edge is a multiple of eight, so a grid of that size misses no gap that has any width.
fn box_of(numbers: (u8, u8, u8, u8)) -> Frame {
  (left, top, width, height) = numbers
  size = Dot { x: F64(width % 32), y: F64(height % 32) } * 8.0
  center = Dot { x: F64(left % 16), y: F64(top % 16) } * 8.0 + size / 2.0
  Frame { center, width: size.x, height: size.y }
}

test "a clear pixel is found whenever any part of the stage shows" (
  stage: (u8, u8, u8, u8),
  window: (u8, u8, u8, u8),
  trays: [(u8, u8, u8, u8); 3],
  x: i16,
  y: i16,
) {
  viewport = Viewport { stage: box_of(stage), window: box_of(window), trays: trays.map(box_of) }
  grid = List.filled_by(48 * 48, i => Dot { x: F64(i % 48 * 8 + 4), y: F64(i / 48 * 8 + 4) })
  found = viewport.nearest_clear(Dot { x: F64(x), y: F64(y) })
  expect match found {
    some(pixel) => viewport.shows(pixel)
    none => not grid.any(pixel => viewport.shows(pixel))
  }
}

test "a pixel that's under a tray goes out by the nearest side that has room" {
  stage = box_of((0, 0, 31, 31))
  viewport = Viewport { stage, window: stage, trays: [box_of((2, 2, 15, 5))] }
  expect viewport.nearest_clear(Dot { x: 60.0, y: 20.0 }) == Dot { x: 60.0, y: 97.0 }
}
