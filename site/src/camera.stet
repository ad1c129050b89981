// Which part of the picture is on the stage.
import extra/gestures { Motion, Placement }
import ./art/frame { Frame }
import ./art/lens { Dot }
import ./sightline

// The stage shows all of `frame`, and `placement` then pans and zooms the picture inside it.
pub live frame = if sightline.is_aside {
  @home.toward(sightline.spread, sightline.share_turned)
} else {
  @home
}

pub var placement = Placement {}

// This is the frame for the view from the front.
var home = Frame.around([])

pub fn show(whole: Frame) {
  @home = whole
  @placement = Placement {}
}

// How many of the frame's units a pixel of the stage covers.
fn pixel_size(event: PointerEvent) -> F64 {
  max(@frame.width / max(event.width, 1.0), @frame.height / max(event.height, 1.0))
}

fn in_frame(x: F64, y: F64, event: PointerEvent) -> Dot {
  @frame.center + Dot { x: x - event.width / 2.0, y: y - event.height / 2.0 } * pixel_size(event)
}

// The point of the picture that's under the pointer.
pub fn dot_under(event: PointerEvent) -> Dot {
  framed = in_frame(event.x, event.y, event)
  (x, y) = @placement.point_under(framed.x, framed.y)
  Dot { x, y }
}

// Whether this point of the picture would be on the stage, as seen from the front.
pub fn is_in_view(dot: Dot) -> Bool {
  @home.has(dot * @placement.scale + Dot { x: @placement.x, y: @placement.y })
}

pub fn follow(motion: Motion, event: PointerEvent) {
  (around, size) = (in_frame(motion.x, motion.y, event), pixel_size(event))
  move(Motion { ..motion, x: around.x, y: around.y, dx: motion.dx * size, dy: motion.dy * size })
}

pub fn zoom_in() { zoom(1.4) }
pub fn zoom_out() { zoom(1.0 / 1.4) }

fn zoom(scale: F64) {
  move(Motion { x: @frame.center.x, y: @frame.center.y, scale })
}

// Looks an eighth of the stage further to the right and down, or the other way if they're negative.
pub fn look(right: Int, down: Int) {
  (dx, dy) = (F64(-right) * @frame.width / 8.0, F64(-down) * @frame.height / 8.0)
  move(Motion { x: @frame.center.x, y: @frame.center.y, dx, dy })
}

fn move(motion: Motion) { @placement.follow(motion, min_scale: 0.3, max_scale: 6.0) }
