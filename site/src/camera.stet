// Which part of the picture is on the stage.
import extra/gestures { Motion, Placement }
import ./art/frame { Frame }
import ./art/lens { Dot }

// The stage shows all of `frame`, and `placement` then pans and zooms the picture inside it.
pub live frame = @home.toward(@detour, @share_of_detour)
pub var placement = Placement {}

var home = Frame.around([])
var detour = Frame.around([])
var share_of_detour = 0.0

// Moves part of the way to another frame, and keeps the usual one to come back to.
pub fn lean_toward(other: Frame, share: F64) {
  @detour = other
  @share_of_detour = share
}

pub fn show(whole: Frame) {
  @home = whole
  @placement = Placement {}
}

// How many of the frame's units a pixel of the stage covers.
fn pixel_size(event: PointerEvent) -> F64 {
  max(@frame.width / max(event.width, 1.0), @frame.height / max(event.height, 1.0))
}

fn in_frame(x: F64, y: F64, event: PointerEvent) -> Dot {
  @frame.center + Dot { x: x - event.width / 2.0, y: y - event.height / 2.0 } * pixel_size(event)
}

// The point of the picture that's under the pointer.
pub fn dot_under(event: PointerEvent) -> Dot {
  framed = in_frame(event.x, event.y, event)
  (x, y) = @placement.point_under(framed.x, framed.y)
  Dot { x, y }
}

pub fn is_in_view(dot: Dot) -> Bool {
  @frame.has(dot * @placement.scale + Dot { x: @placement.x, y: @placement.y })
}

pub fn follow(motion: Motion, event: PointerEvent) {
  (around, size) = (in_frame(motion.x, motion.y, event), pixel_size(event))
  move(Motion { ..motion, x: around.x, y: around.y, dx: motion.dx * size, dy: motion.dy * size })
}

pub fn zoom_in() { zoom(1.4) }
pub fn zoom_out() { zoom(1.0 / 1.4) }

fn zoom(scale: F64) {
  move(Motion { x: @frame.center.x, y: @frame.center.y, scale })
}

fn move(motion: Motion) { @placement.follow(motion, min_scale: 0.3, max_scale: 6.0) }
