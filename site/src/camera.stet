// Which part of the picture is on the stage.
import extra/gestures { Motion, Placement }
import ./art/frame { Frame }
import ./art/lens { Dot }
import ./layout { Layout }
import ./sightline
import ./viewport { Pixel, Viewport }
import ./workshop

// The stage shows all of `frame`, and `placement` then pans and zooms the picture inside it.
pub live frame = if sightline.is_aside {
  @home.toward(sightline.spread, sightline.share_turned)
} else {
  @home
}

pub var placement = Placement {}

// This is the frame for the view from the front.
var home = Frame.around([])

// The frame leaves room for the rest of a request's plan.
pub fn show_all() {
  @home = Frame.around(workshop.town.pieces + workshop.plan)
  @placement = Placement {}
}

task frame_first_town { show_all() }

// A live value can't ask the browser where the stage is, so the last answer is kept. The page may
// have been scrolled or resized since, and so each handler that needs it measures first.
var viewport = Viewport {}

pub fn measure() { @viewport = Layout.viewport() }

// How many of a frame's units a pixel covers, when the stage shows that frame.
fn pixel_size(shown: Frame) -> F64 {
  stage = @viewport.stage
  max(shown.width / max(stage.width(), 1.0), shown.height / max(stage.height(), 1.0))
}

// Where this pixel is in that frame, whatever the pan and zoom.
fn in_frame(pixel: Pixel, shown: Frame) -> Dot {
  offset = pixel - @viewport.stage.center()
  shown.center + Dot { x: offset.x, y: offset.y } * pixel_size(shown)
}

// The point of the picture that's under this pixel. Like all that follows on aiming and seeing, it
// goes by the view from the front, since nothing is built from aside.
pub fn dot_under(pixel: Pixel) -> Dot {
  framed = in_frame(pixel, @home)
  (x, y) = @placement.point_under(framed.x, framed.y)
  Dot { x, y }
}

// The inverse of `dot_under`.
fn pixel_over(dot: Dot) -> Pixel {
  offset = dot * @placement.scale + Dot { x: @placement.x, y: @placement.y } - @home.center
  @viewport.stage.center() + Pixel { x: offset.x, y: offset.y } / pixel_size(@home)
}

pub fn are_on_stage(dots: [Dot]) -> Bool {
  measure()
  dots.all(dot => @viewport.stage.has(pixel_over(dot)))
}

// Whether this point is on the stage, inside the window, and under no tray.
pub fn is_in_sight(dot: Dot) -> Bool {
  measure()
  @viewport.shows(pixel_over(dot))
}

// Leaves the view alone if this point can be seen. Otherwise it shows the whole town if the point
// is off the stage, scrolls the page to the stage, and pans if the point is still hidden.
pub fn bring_into_sight(dot: Dot) {
  if is_in_sight(dot) { return }
  if not are_on_stage([dot]) { show_all() }
  Layout.scroll_to_stage()
  if is_in_sight(dot) { return }
  from = pixel_over(dot)
  to = @viewport.nearest_clear(from) else return
  step = (to - from) * pixel_size(@home)
  move(Motion { x: @home.center.x, y: @home.center.y, dx: step.x, dy: step.y })
}

// Pans or zooms by a gesture, which is in pixels from the stage's corner. This works from aside
// too.
pub fn follow(gesture: Motion) {
  measure()
  around = in_frame(@viewport.stage.top_left + Pixel { x: gesture.x, y: gesture.y }, @frame)
  size = pixel_size(@frame)
  move(Motion { ..gesture, x: around.x, y: around.y, dx: gesture.dx * size, dy: gesture.dy * size })
}

pub fn zoom_in() { zoom(1.4) }
pub fn zoom_out() { zoom(1.0 / 1.4) }

fn zoom(scale: F64) {
  move(Motion { x: @frame.center.x, y: @frame.center.y, scale })
}

// Looks an eighth of the stage further to the right and down, or the other way if they're negative.
pub fn look(right: Int, down: Int) {
  (dx, dy) = (F64(-right) * @frame.width / 8.0, F64(-down) * @frame.height / 8.0)
  move(Motion { x: @frame.center.x, y: @frame.center.y, dx, dy })
}

fn move(motion: Motion) { @placement.follow(motion, min_scale: 0.3, max_scale: 6.0) }
