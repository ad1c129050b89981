// A click can change what's under the pointer, as when it closes a dialog. The rest of a double
// click would then land on something that the player never aimed at, so it's ignored. Stet
// does that by itself where it lands on a button, but not on the stage or outside a dialog.
import browser
import ./layout { Layout }
import ./viewport { Pixel }

// A press follows on from the one before if it comes this soon, and within this many pixels.
const longest_gap = 500ms
const mouse_reach = 8.0
const finger_reach = 30.0

// What's known of a press. Each fact is noted in one place, and the two rules below weigh them.
data Press {
  pixel: Pixel,
  control: Element?,
  // It's on something that the press before it has put in the way.
  is_displaced: Bool = false,
  follows_on: Bool = false,
  // The browser counts it as a repeat, which allows for someone whose double click is set to be
  // slow.
  is_repeat: Bool = false,
  has_moved_view: Bool = false,
  has_clicked: Bool = false,
}

fn Press.is_stray(self) -> Bool {
  @is_displaced and (@follows_on or @is_repeat) and not @has_clicked
}

// Whether it has put something in the way of a press on `control`. One that was itself the rest of
// a double click passes that on, so a triple click counts once too.
fn Press.displaces(self, control: Element?) -> Bool {
  @has_moved_view
    or (@is_displaced and @follows_on)
    or (control != @control and Layout.control_at(@pixel) != @control)
}

var latest: Press? = none

// The stage acts before a click is sent, so it asks this.
pub live is_stray = @latest?.is_stray() else false

// How many presses and clicks there have been since the last gap.
var run_length = 0

// The time that a large town takes to draw doesn't count toward a gap.
task end_run {
  run while @run_length > 0
  restart on @run_length

  _ = await Window.next_frame()
  await sleep(longest_gap)
  @run_length = 0
}

task listen {
  window.on_pointerdown(event => note_press(event), capture: true)
  window.on_mousedown(event => note_count(event), capture: true)
  window.on_click(event => note_click(event), capture: true)
}

fn note_press(event: browser.PointerEvent) {
  pixel = Layout.pixel_of(event)
  var press = Press { pixel, control: Layout.control_at(pixel) }
  if @latest is some(before) {
    reach = if event.pointer_type == "mouse" { mouse_reach } else { finger_reach }
    press.is_displaced = before.displaces(press.control)
    press.follows_on = @run_length > 0 and pixel.distance_to(before.pixel) <= reach
  }

  @latest = press
  @run_length += 1
}

// `detail` is the browser's own count of the clicks in a row, which a pointerdown doesn't have.
fn note_count(event: MouseEvent) {
  if event.detail > 1 and edit @latest is some(press) { press.is_repeat = true }
  ignore_if_stray(event)
}

// Call this if a click on the town moves the view, since the stage is still the same control.
pub fn note_jump() {
  if edit @latest is some(press) { press.has_moved_view = true }
}

// A click that a key has made has a count of 0, and belongs to no press.
fn note_click(event: MouseEvent) {
  if event.detail == 0 { return }
  ignore_if_stray(event)
  if edit @latest is some(press) { press.has_clicked = true }
  @run_length += 1
}

fn ignore_if_stray(event: Event) {
  if not @is_stray { return }
  event.prevent_default()
  event.stop_propagation()
}
