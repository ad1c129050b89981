// A click can change what's under the pointer, as when it closes a dialog. The rest of a double
// click would then land on something that the player never aimed at, so it's ignored. Stet
// does that by itself where it lands on a button, but not on the stage or outside a dialog.
import browser
import ./layout { Layout }
import ./viewport { Pixel }

// A press follows on from the one before if it comes this soon, and within this many pixels.
const longest_gap = 500ms
const mouse_reach = 8.0
const finger_reach = 30.0

// `is_spent` means that whatever follows on from it is stray, wherever that lands.
data Press { pixel: Pixel, control: Element?, is_spent: Bool = false }

var latest: Press? = none

// Whether the latest press is on something that the one before it has put in the way.
var is_displaced = false

// Whether it also follows on from that one. The stage acts before a click is sent, so it asks this.
pub var is_stray = false

fn note_press(event: browser.PointerEvent) {
  pixel = Layout.pixel_of(event)
  press = Press { pixel, control: Layout.control_at(pixel) }
  before = @latest else press
  reach = if event.pointer_type == "mouse" { mouse_reach } else { finger_reach }
  @is_displaced = before.is_spent
    or (press.control != before.control and Layout.control_at(before.pixel) != before.control)
  @is_stray = @is_displaced and time_gap.running and pixel.distance_to(before.pixel) <= reach
  @latest = Press { ..press, is_spent: @is_stray }
  time_gap()
}

// The time that a large town takes to draw doesn't count.
action time_gap() {
  restart if running

  _ = await Window.next_frame()
  await sleep(longest_gap)
}

// Call this if a click on the town has moved the view, since the stage is still the same control.
pub fn note_jump() {
  if edit @latest is some(press) { press.is_spent = true }
}

// `detail` is the browser's own count of the clicks in a row. It allows for someone whose double
// click is set to be slow, and is 0 for a click that a key has made.
task ignore_stray_clicks {
  window.on_pointerdown(event => note_press(event), capture: true)
  window.on_mousedown(event => {
    if @is_displaced and event.detail > 1 { @is_stray = true }
    if @is_stray { ignore(event) }
  }, capture: true)

  window.on_click(event => {
    if event.detail == 0 { return }
    if @is_stray { ignore(event) }
    @is_stray = false
    time_gap()
  }, capture: true)
}

fn ignore(event: Event) {
  event.prevent_default()
  event.stop_propagation()
}
