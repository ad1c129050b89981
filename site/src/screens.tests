// The page on screens of every shape.
import test_tabs { BoundingBox, BrowserTab, css, open_blank_tab }
import ./helpers { open_town, remark, saved, screen, tap_cell }
import ./rules/old_town { old_town }
import ./rules/piece { Kind }
import ./rules/request { Request }
import ./rules/samples { stranded_hoist }

with test_tabs

const refusal = "Part of this structure came with the request, and has to stay where it is."

fn is_inside(inner: BoundingBox, outer: BoundingBox) -> Bool {
  outer.x <= inner.x
    and inner.x + inner.width <= outer.x + outer.width
    and outer.y <= inner.y
    and inner.y + inner.height <= outer.y + outer.height
}

fn window_of(width: Int, height: Int) -> BoundingBox {
  BoundingBox { x: 0.0, y: 0.0, width: F64(width), height: F64(height) }
}

fn check_apart(tab: BrowserTab, selector: Str) {
  boxes = tab.bounding_boxes(css(selector))
  for box in boxes { expect boxes.filter(other => other.overlaps(box)) == [box] }
}

fn check_stage(tab: BrowserTab, width: Int, height: Int) {
  check_apart(tab, "button, select")
  check_apart(tab, ".tray, .toolbar, .toast, .remark:not(:empty)")
  stage = tab.bounding_box(css(".stage"))
  for box in tab.bounding_boxes(css(".stage :is(.tray, .remark:not(:empty))")) {
    expect is_inside(box, stage)
  }

  expect not tab.overflows_horizontally(css("html, .toolbar, .desk, .remark"))
  if width > height { expect 2.0 * stage.height >= F64(height) }
}

test "on a phone held sideways, Down can be tapped, and all of a refusal can be read" {
  set_time_limit(2m)
  (width, height) = each((863, 360), (915, 356), (932, 380), (568, 320))
  tab = open_town(old_town(), paused_on: screen(width, height, is_touch: true))
  for tool in ["Stair", "Lift"] {
    tab.tap(tool)
    check_stage(tab, width, height)
    tab.tap("Up")
    tap_cell(tab, 3.0, -4.0, -1.0)
    tab.tap("Down")
    expect tab.attribute("Down", "aria-pressed") == "true" and saved(tab) == old_town()
  }

  for button in ["Requests", "Lower", "Lower"] { tab.tap(button) }
  expect remark(tab) == refusal
  check_stage(tab, width, height)
  expect is_inside(tab.bounding_box(css(".remark")), window_of(width, height))
}

// These are the lengths of common screens' sides, and those round where the layout changes.
const lengths = [320, 360, 390, 430, 560, 561, 568, 667, 768, 860, 861, 932, 1160, 1161, 1440, 1920]

test "on any screen, either way up, nothing covers a control or cuts a message off" {
  set_time_limit(5m)
  tab = open_town([], paused_on: screen(1280, 800, is_touch: each(true, false)))

  // This shows the most controls that there can be, the longest message, and a notice.
  for button in ["Requests", "Lift", "Lower", "Lower", "Make a print", "Hang it in Prints"] {
    tab.click(button)
  }

  expect remark(tab) == refusal
  for width in lengths {
    for height in lengths.filter(it => max(it, width) >= 568) {
      tab.resize(width, height)
      check_stage(tab, width, height)
      expect is_inside(tab.bounding_box(css(".toast")), window_of(width, height))
    }
  }
}

test "a notice doesn't cover a question's buttons" {
  set_time_limit(2m)
  tab = open_town(old_town()[..1], paused_on: screen(1280, 800, is_touch: true))
  for button in ["Make a print", "Hang it in Prints", "Clear the town"] { tab.click(button) }
  for (width, height) in [(320, 568), (390, 664), (568, 320), (863, 360), (900, 600), (1280, 800)] {
    tab.resize(width, height)
    check_apart(tab, ".toast, dialog button:not(.toast *)")
    expect is_inside(tab.bounding_box(css("dialog")), window_of(width, height))
  }
}

test "the page fits a phone, and its buttons don't overlap" {
  tab = open_blank_tab()
  tab.add_touch_screen()
  tab.resize(360, 740)
  tab.visit("/")
  tab.click("Tower")
  (options, aside) =
    (tab.bounding_box(css(".tool-options")), tab.bounding_box(css(".aside-button")))
  expect options.x + options.width < aside.x
  for section in ["Your town", "Requests", "Prints"] {
    tab.click(section)
    expect not tab.overflows_horizontally(css("html"))
  }
}

test "every tool can be seen and chosen, on a phone and in a narrow window" {
  set_time_limit(2m)
  width = each(320, 390, 900, 1180)
  tab = open_blank_tab()
  tab.add_touch_screen()
  tab.resize(width, 800)
  tab.visit("/")
  tab.click("Pause")
  expect not tab.overflows_horizontally(css(".toolbar"))
  for tool in Kind.all.map(kind => Text(kind.label)) + ["Erase"] {
    box = tab.bounding_box(tool)
    expect box.x >= 0.0 and box.x + box.width <= F64(width) and box.y + box.height <= 800.0
    tab.tap(tool)
    expect tab.attribute(tool, "aria-pressed") == "true"
  }
}

test "with the lift in hand, Raise and Lower can be seen, and cover no other control" {
  set_time_limit(2m)
  (width, height) = each((320, 640), (390, 664), (915, 412), (1280, 800))
  tab = open_town(stranded_hoist(), paused_on: screen(width, height, is_touch: true))
  tab.tap("Lift")
  controls = tab.bounding_boxes(css("button, select"))
  for box in [tab.bounding_box("Raise"), tab.bounding_box("Lower")] {
    expect box.x >= 0.0 and box.x + box.width <= F64(width)
    expect box.y >= 0.0 and box.y + box.height <= F64(height)
    expect controls.filter(other => other.overlaps(box)) == [box]
  }
}

test "all twelve seals can be seen and pressed, on a phone and on the desk" {
  set_time_limit(2m)
  width = each(390, 1280)
  tab = open_blank_tab()
  tab.add_touch_screen()
  tab.resize(width, 800)
  tab.visit("/")
  tab.click("Pause")
  tab.click("Requests")
  expect tab.count(css(".seals button")) == 12
  for request in Request.all {
    box = tab.bounding_box(request.title)
    expect box.x >= 0.0 and box.x + box.width <= F64(width) and box.width >= 28.0
    tab.tap(request.title)
    expect tab.texts(css(".letter h2")) == [request.title]
    expect not tab.overflows_horizontally(css(".desk"))
      and not tab.overflows_horizontally(css("html"))
  }
}
