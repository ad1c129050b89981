// The page on screens of every shape.
import test_tabs { BoundingBox, BrowserTab, css }
import ./helpers { open_town, remark, saved, screen, tap_cell }
import ./rules/old_town { old_town }

with test_tabs

const refusal = "Part of this structure came with the request, and has to stay where it is."

fn is_inside(inner: BoundingBox, outer: BoundingBox) -> Bool {
  outer.x <= inner.x
    and inner.x + inner.width <= outer.x + outer.width
    and outer.y <= inner.y
    and inner.y + inner.height <= outer.y + outer.height
}

fn window_of(width: Int, height: Int) -> BoundingBox {
  BoundingBox { x: 0.0, y: 0.0, width: F64(width), height: F64(height) }
}

fn check_apart(tab: BrowserTab, selector: Str) {
  boxes = tab.bounding_boxes(css(selector))
  for box in boxes { expect boxes.filter(other => other.overlaps(box)) == [box] }
}

fn check_stage(tab: BrowserTab, width: Int, height: Int) {
  check_apart(tab, "button, select")
  check_apart(tab, ".tray, .toolbar, .toast, .remark:not(:empty)")
  stage = tab.bounding_box(css(".stage"))
  for box in tab.bounding_boxes(css(".stage :is(.tray, .remark:not(:empty))")) {
    expect is_inside(box, stage)
  }

  expect not tab.overflows_horizontally(css("html, .toolbar, .desk, .remark"))
  if width > height { expect 2.0 * stage.height >= F64(height) }
}

test "on a phone held sideways, Down can be tapped, and all of a refusal can be read" {
  set_time_limit(2m)
  (width, height) = each((863, 360), (915, 356), (932, 380), (568, 320))
  tab = open_town(old_town(), paused_on: screen(width, height, is_touch: true))
  for tool in ["Stair", "Lift"] {
    tab.tap(tool)
    check_stage(tab, width, height)
    tab.tap("Up")
    tap_cell(tab, 3.0, -4.0, -1.0)
    tab.tap("Down")
    expect tab.attribute("Down", "aria-pressed") == "true" and saved(tab) == old_town()
  }

  for button in ["Requests", "Lower", "Lower"] { tab.tap(button) }
  expect remark(tab) == refusal
  check_stage(tab, width, height)
  expect is_inside(tab.bounding_box(css(".remark")), window_of(width, height))
}

// These are the lengths of common screens' sides, and those round where the layout changes.
const lengths = [320, 360, 390, 430, 560, 561, 568, 667, 768, 860, 861, 932, 1160, 1161, 1440, 1920]

test "on any screen, either way up, nothing covers a control or cuts a message off" {
  set_time_limit(5m)
  tab = open_town([], paused_on: screen(1280, 800, is_touch: each(true, false)))

  // This shows the most controls that there can be, the longest message, and a notice.
  for button in ["Requests", "Lift", "Lower", "Lower", "Make a print", "Hang it in Prints"] {
    tab.click(button)
  }

  expect remark(tab) == refusal
  for width in lengths {
    for height in lengths.filter(it => max(it, width) >= 568) {
      tab.resize(width, height)
      check_stage(tab, width, height)
      expect is_inside(tab.bounding_box(css(".toast")), window_of(width, height))
    }
  }
}

test "a notice doesn't cover a question's buttons" {
  set_time_limit(2m)
  tab = open_town(old_town()[..1], paused_on: screen(1280, 800, is_touch: true))
  for button in ["Make a print", "Hang it in Prints", "Clear the town"] { tab.click(button) }
  for (width, height) in [(320, 568), (390, 664), (568, 320), (863, 360), (900, 600), (1280, 800)] {
    tab.resize(width, height)
    check_apart(tab, ".toast, dialog button:not(.toast *)")
    expect is_inside(tab.bounding_box(css("dialog")), window_of(width, height))
  }
}
