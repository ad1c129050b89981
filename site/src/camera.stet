// Which part of the picture is on the stage.
import extra/gestures { Motion, Placement }
import ./art/frame { Frame }
import ./art/lens { Dot }
import ./layout { Layout }
import ./sightline

// The stage shows all of `frame`, and `placement` then pans and zooms the picture inside it.
pub live frame = if sightline.is_aside {
  @home.toward(sightline.spread, sightline.share_turned)
} else {
  @home
}

pub var placement = Placement {}

// This is the frame for the view from the front.
var home = Frame.around([])

pub fn show(whole: Frame) {
  @home = whole
  @placement = Placement {}
}

// How many of a frame's units a pixel of the stage covers. `stage` is its box in the window.
fn pixel_size(shown: Frame, stage: Frame) -> F64 {
  max(shown.width / max(stage.width, 1.0), shown.height / max(stage.height, 1.0))
}

fn in_frame(pixel: Dot, stage: Frame) -> Dot {
  @frame.center + (pixel - stage.center) * pixel_size(@frame, stage)
}

// The point of the picture that's under this pixel of the window.
pub fn dot_under(pixel: Dot, stage: Frame) -> Dot {
  framed = in_frame(pixel, stage)
  (x, y) = @placement.point_under(framed.x, framed.y)
  Dot { x, y }
}

// Where this point of the picture is in the window, as seen from the front.
fn pixel_of(dot: Dot, stage: Frame) -> Dot {
  framed = dot * @placement.scale + Dot { x: @placement.x, y: @placement.y }
  stage.center + (framed - @home.center) / pixel_size(@home, stage)
}

// Whether all these points of the picture would be on the stage, as seen from the front.
pub fn are_on_stage(dots: [Dot]) -> Bool {
  stage = Layout.viewport().stage
  dots.all(dot => stage.has(pixel_of(dot, stage)))
}

// Whether this one is also inside the window, and under no tray.
pub fn is_in_sight(dot: Dot) -> Bool {
  viewport = Layout.viewport()
  viewport.shows(pixel_of(dot, viewport.stage))
}

// Scrolls the page to the stage, and pans the picture if this point of it is still hidden.
pub fn uncover(dot: Dot) {
  Layout.scroll_to_stage()
  if is_in_sight(dot) { return }
  viewport = Layout.viewport()
  from = pixel_of(dot, viewport.stage)
  to = viewport.nearest_clear(from) else return
  step = (to - from) * pixel_size(@home, viewport.stage)
  move(Motion { x: @home.center.x, y: @home.center.y, dx: step.x, dy: step.y })
}

pub fn follow(motion: Motion, stage: Frame) {
  around = in_frame(stage.corner() + Dot { x: motion.x, y: motion.y }, stage)
  size = pixel_size(@frame, stage)
  move(Motion { ..motion, x: around.x, y: around.y, dx: motion.dx * size, dy: motion.dy * size })
}

pub fn zoom_in() { zoom(1.4) }
pub fn zoom_out() { zoom(1.0 / 1.4) }

fn zoom(scale: F64) {
  move(Motion { x: @frame.center.x, y: @frame.center.y, scale })
}

// Looks an eighth of the stage further to the right and down, or the other way if they're negative.
pub fn look(right: Int, down: Int) {
  (dx, dy) = (F64(-right) * @frame.width / 8.0, F64(-down) * @frame.height / 8.0)
  move(Motion { x: @frame.center.x, y: @frame.center.y, dx, dy })
}

fn move(motion: Motion) { @placement.follow(motion, min_scale: 0.3, max_scale: 6.0) }
