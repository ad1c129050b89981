// Which part of the stage can be seen. All of this is in pixels, from the window's top left corner.
import ./frame { Frame }
import ./lens { Dot }
import ./pen { sort_key }

pub data Viewport { stage: Frame, window: Frame, trays: List<Frame> }

pub fn Viewport.shows(self, pixel: Dot) -> Bool { @has_room(pixel, 0.0) }

// Whether it shows all that's within `room` of this pixel.
fn Viewport.has_room(self, pixel: Dot, room: F64) -> Bool {
  @stage.grown(-room).has(pixel)
    and @window.grown(-room).has(pixel)
    and not @trays.any(tray => tray.grown(room).has(pixel))
}

// The nearest pixel that it shows, with some room round it unless the window is too small for that.
pub fn Viewport.nearest_clear(self, pixel: Dot) -> Dot? {
  for room in [40.0, 0.0] {
    limits =
      [@stage, @window].map(it => it.grown(-room - 1.0)) + @trays.map(it => it.grown(room + 1.0))
    marks = [pixel] + limits.flat_map(it => [it.corner(), it.center * 2.0 - it.corner()])
    crossings = marks.flat_map(across => marks.map(down => Dot { x: across.x, y: down.y }))
    clear = crossings.filter(it => @has_room(it, room))
    return clear.min_by(it => sort_key(it.distance_to(pixel))) else continue
  }

  none
}
