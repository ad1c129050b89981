// The window, and which part of the stage can be seen in it. A Pixel or a Bounds is always in the
// window, and a Dot or a Frame is always in the picture. Only the camera turns one into the other.
import ./art/pen { sort_key }

// A point of the window, from its top left corner.
pub data Pixel { x: F64 = 0.0, y: F64 = 0.0 }
pub Pixel is vector

pub fn Pixel.distance_to(self, other: Pixel) -> F64 { (@x - other.x).hypot(@y - other.y) }

// A rectangle of the window.
pub data Bounds { top_left: Pixel = Pixel {}, bottom_right: Pixel = Pixel {} }

pub fn Bounds.from_corner(x: F64, y: F64, width: F64, height: F64) -> Bounds {
  Bounds { top_left: Pixel { x, y }, bottom_right: Pixel { x: x + width, y: y + height } }
}

pub fn Bounds.width(self) -> F64 { @bottom_right.x - @top_left.x }
pub fn Bounds.height(self) -> F64 { @bottom_right.y - @top_left.y }
pub fn Bounds.center(self) -> Pixel { (@top_left + @bottom_right) / 2.0 }

pub fn Bounds.has(self, pixel: Pixel) -> Bool {
  @top_left.x <= pixel.x <= @bottom_right.x and @top_left.y <= pixel.y <= @bottom_right.y
}

// The rectangle that reaches this much further on every side.
fn Bounds.grown(self, amount: F64) -> Bounds {
  margin = Pixel { x: amount, y: amount }
  Bounds { top_left: @top_left - margin, bottom_right: @bottom_right + margin }
}

pub data Viewport {
  stage: Bounds = Bounds {},
  window: Bounds = Bounds {},
  trays: List<Bounds> = [],
}

pub fn Viewport.shows(self, pixel: Pixel) -> Bool { @has_room(pixel, 0.0) }

// Whether it shows all that's within `room` of this pixel.
fn Viewport.has_room(self, pixel: Pixel, room: F64) -> Bool {
  @stage.grown(-room).has(pixel)
    and @window.grown(-room).has(pixel)
    and not @trays.any(tray => tray.grown(room).has(pixel))
}

// The nearest pixel that it shows, with some room round it unless the window is too small for that.
pub fn Viewport.nearest_clear(self, pixel: Pixel) -> Pixel? {
  for room in [40.0, 0.0] {
    limits =
      [@stage, @window].map(it => it.grown(-room - 1.0)) + @trays.map(it => it.grown(room + 1.0))
    marks = [pixel] + limits.flat_map(it => [it.top_left, it.bottom_right])
    crossings = marks.flat_map(across => marks.map(down => Pixel { x: across.x, y: down.y }))
    clear = crossings.filter(it => @has_room(it, room))
    return clear.min_by(it => sort_key(it.distance_to(pixel))) else continue
  }

  none
}
