// Delete, Raise and Lower act just when the cursor can be seen.
import random
import test_tabs { BoundingBox, BrowserTab, css, wait }
import ./helpers {
  click_cell, count_of, has_cursor_at, middle_of, open_town, placement_of, point_in_window,
  press_all, saved, screen, tap_cell,
}
import ./rules/mason { Mason }
import ./rules/old_town { old_town }
import ./rules/samples { axles, hoist, moved, one, stranded_hoist, without }

with test_tabs

fn cursor_middle(tab: BrowserTab) -> (F64, F64) { middle_of(tab.bounding_box(css(".cursor path"))) }

fn has(box: BoundingBox, point: (F64, F64)) -> Bool {
  box.x <= point.0 <= box.x + box.width and box.y <= point.1 <= box.y + box.height
}

// This goes by where the browser has drawn things, and asks the page nothing.
fn is_cursor_seen(tab: BrowserTab, width: Int, height: Int) -> Bool {
  if tab.count(css(".cursor")) == 0 { return false }
  middle = cursor_middle(tab)
  has(tab.bounding_box(css(".stage")), middle)
    and has(BoundingBox { x: 0.0, y: 0.0, width: F64(width), height: F64(height) }, middle)
    and not tab.bounding_boxes(css(".tray")).any(tray => has(tray, middle))
}

fn view_of(tab: BrowserTab) -> (Text?, (F64, F64, F64), BoundingBox) {
  (tab.attribute(css("#town"), "viewBox"), placement_of(tab), tab.bounding_box(css(".stage")))
}

// A drag can't leave the window, so this may take several. Each pulls out to the side first, since
// a very short one would be a click.
fn drag_cursor_to(tab: BrowserTab, goal: (F64, F64), width: Int, height: Int) {
  (x, middle) = middle_of(tab.bounding_box(css(".stage")))
  y = min(middle, F64(height - 50))
  for _ in 0..20 {
    now = cursor_middle(tab)
    if (goal.0 - now.0).hypot(goal.1 - now.1) < 0.5 { return }
    point_in_window(tab, x, y)
    tab.pointer_down()
    point_in_window(tab, x + 40.0, y)
    point_in_window(
      tab,
      (x + goal.0 - now.0).clamp(1.0, F64(width - 1)),
      (y + goal.1 - now.1).clamp(1.0, F64(height - 1)),
    )
    tab.pointer_up()
  }

  panic("the cursor follows a drag")
}

test "Delete only shows a cursor that's been scrolled out of the window" {
  tab = open_town(stranded_hoist(), paused_on: screen(800, 600))
  click_cell(tab, 3.0, -2.0, -1.0)
  tab.scroll_by(css(".toolbar"), 0.0, 5000.0)
  expect not is_cursor_seen(tab, 800, 600)
  tab.press("delete")
  expect saved(tab) == stranded_hoist()
    and tab.is_disabled("Undo")
    and is_cursor_seen(tab, 800, 600)
  tab.press("delete")
  expect saved(tab) == without(stranded_hoist(), 3, -2, -1)
}

test "on a phone, Lower only shows a cursor that's been scrolled out of the window" {
  tab = open_town(stranded_hoist(), paused_on: screen(390, 664, is_touch: true))
  tap_cell(tab, 7.0, -2.0, 12.0)
  tab.scroll_by(css(".shift-buttons"), 0.0, tab.bounding_box(css(".shift-buttons")).y)
  expect not is_cursor_seen(tab, 390, 664)
  tab.tap("Lower")
  expect saved(tab) == stranded_hoist() and is_cursor_seen(tab, 390, 664)
  tab.tap("Lower")
  expect saved(tab) == hoist()
}

test "Delete only shows a cursor that's under Raise and Lower" {
  set_time_limit(2m)
  tab = open_town(old_town(), paused_on: screen(1280, 800))
  click_cell(tab, 0.0, -1.0, 0.0)
  tab.click("Zoom out")
  drag_cursor_to(tab, middle_of(tab.bounding_box(css(".shift-buttons"))), 1280, 800)
  expect not is_cursor_seen(tab, 1280, 800)
  tab.press("delete")
  expect saved(tab) == old_town() and is_cursor_seen(tab, 1280, 800)
  tab.press("delete")
  expect saved(tab) == without(old_town(), 0, -1, 0)
}

test "near the side of a wide stage, Lower acts at once, and nothing throws the zoom away" {
  set_time_limit(2m)
  tab = open_town(stranded_hoist(), paused_on: screen(1920, 1080))
  click_cell(tab, 7.0, -2.0, 0.0)
  tab.click("Zoom in")
  zoomed = view_of(tab)
  tab.click("Lower")
  expect saved(tab) == hoist() and tab.texts(css(".ledger dd"))[1] == "1 of 1"
  expect view_of(tab) == zoomed
  tab.click("Undo")
  click_cell(tab, 7.0, -2.0, 0.0)
  expect saved(tab) == stranded_hoist() and view_of(tab) == zoomed
}

// A point that's just inside or just outside some edge of this box.
fn near_an_edge(box: BoundingBox, edit rng: random.Rng) -> (F64, F64) {
  (along, off) = (rng.float(), [-2.0, 2.0][rng.below(2)])
  match rng.below(4) {
    0 => (box.x + off, box.y + along * box.height)
    1 => (box.x + box.width + off, box.y + along * box.height)
    2 => (box.x + along * box.width, box.y + off)
    else => (box.x + along * box.width, box.y + box.height + off)
  }
}

test "wherever the cursor is, a press acts just if it's seen, and leaves it in sight" {
  set_time_limit(5m)

  // The last window is shorter than the stage.
  (width, height) = each((1920, 1080), (800, 600), (320, 568), (568, 320), (700, 200))
  var rng = random.new(width)

  // The cursor isn't drawn at the center of a house or a stair.
  tab = open_town(
    one(:house, 0, 0, 0) + one(:stair, 3, 0, 0) + one(:lift, 6, 0, 0),
    paused_on: screen(width, height),
  )
  tab.press("l")
  var outcomes = Set<Bool>()
  for _ in 0..20 {
    press_all(tab, ["0 .", "0 = .", "0 - t"][rng.below(3)])
    tab.scroll_by(css(".shift-buttons"), 0.0, -5000.0)
    boxes = tab.bounding_boxes(css(".stage, .tray"))
    drag_cursor_to(tab, near_an_edge(boxes[rng.below(boxes.size)], edit rng), width, height)
    if rng.below(3) == 0 {
      tab.scroll_by(css(".shift-buttons"), 0.0, rng.float() * 500.0)
    }

    (town, view_before, was_seen) = (saved(tab), view_of(tab), is_cursor_seen(tab, width, height))
    key = ["delete", "u", "d"][rng.below(3)]
    tab.press(key)
    expect (saved(tab) != town) == was_seen
    outcomes.add(was_seen)
    if was_seen and key == "delete" {
      expect view_of(tab) == view_before
    } else {
      expect is_cursor_seen(tab, width, height)
    }

    if not was_seen { tab.press(key) }
    expect saved(tab) != town
    tab.press("ctrl+z")
  }

  expect outcomes.size == 2
}

test "the view stays through a move, its Undo and its Redo, though most of the structure is off the stage" {
  set_time_limit(2m)
  tab = open_town(hoist(), paused_on: screen(1280, 800))
  click_cell(tab, 3.0, -2.0, -1.0)
  press_all(tab, "= = =")
  drag_cursor_to(tab, (800.0, 400.0), 1280, 800)
  zoomed = view_of(tab)
  for (key, flights) in [("u", 1), ("ctrl+z", 0), ("ctrl+shift+z", 1)] {
    tab.press(key)
    expect saved(tab) == moved(hoist(), 0, 0, z: flights) and view_of(tab) == zoomed
  }
}

test "a message doesn't hide the cursor, and a move that takes it under a tray shows it again" {
  set_time_limit(2m)
  tab = open_town(one(:walkway, 0, 0, 0), paused_on: screen(1280, 800))
  tab.press("u")
  drag_cursor_to(tab, middle_of(tab.bounding_box(css(".remark"))), 1280, 800)
  tab.press("d")
  expect saved(tab) == one(:walkway, 0, 0, -1)
  tray = tab.bounding_box(css(".shift-buttons"))
  drag_cursor_to(tab, (tray.x + 100.0, tray.y + tray.height + 5.0), 1280, 800)
  tab.press("u")
  expect saved(tab) == one(:walkway, 0, 0, 0) and is_cursor_seen(tab, 1280, 800)
}

test "Delete shows the cursor before it erases anything, and stops at an empty town" {
  tab = open_town(Mason(:walkway).pieces)
  tab.press("delete")
  expect count_of(tab, "walkway") == 1 and tab.count(css(".cursor")) == 1
  press_all(tab, "delete delete . t")
  expect count_of(tab, "walkway") == 0 and tab.count(css(".cursor")) == 0
  tab.press("ctrl+z")
  expect count_of(tab, "walkway") == 1
}

test "Delete doesn't erase a piece that's off the stage" {
  tab = open_town(Mason(:walkway).start_again(:walkway, 10, -10).pieces)
  press_all(tab, ". = = = delete")
  expect count_of(tab, "walkway") == 2
}

test "however the cursor was lost from sight, one Delete shows it and the next erases" {
  pieces = Mason(:house).start_again(:walkway, -10, 10).start_again(:walkway, 10, -10).pieces
  tab = open_town(pieces)

  // These zoom away from it, step aside, and erase its piece so that it jumps to the newest one.
  press_all(tab, each(", , , = = =", ", s", ", , = = = delete"))
  wait(1s)
  before = tab.count(css(".piece"))
  tab.press("delete")
  expect tab.count(css(".piece")) == before and tab.count(css(".cursor")) == 1
  tab.press("delete")
  expect tab.count(css(".piece")) == before - 1
}

fn use(tab: BrowserTab, button: Str, is_by_key: Bool) {
  if is_by_key {
    tab.press(if button == "Raise" { "u" } else { "d" })
  } else {
    tab.click(button)
  }
}

test "Raise and Lower only show a cursor that's hidden, or that isn't drawn from aside" {
  is_by_key = each(true, false)
  tab = open_town(stranded_hoist())
  expect tab.count(css(".cursor")) == 0
  use(tab, "Lower", is_by_key)
  expect has_cursor_at(tab, 7.0, -2.0, 0.0) and tab.is_disabled("Undo")
  tab.click("Step aside")
  wait(1s)
  expect tab.count(css(".cursor")) == 0
  use(tab, "Raise", is_by_key)
  expect tab.is_visible("Step aside") and has_cursor_at(tab, 7.0, -2.0, 0.0)
  expect saved(tab) == stranded_hoist() and tab.is_disabled("Undo")
  use(tab, "Lower", is_by_key)
  expect saved(tab) == hoist()
}

test "Raise doesn't move a structure whose cursor is off the stage" {
  pieces = one(:walkway, 10, -10, 0) + one(:walkway, 0, 0, 0)
  tab = open_town(pieces)
  press_all(tab, ". = = = u")
  expect saved(tab) == pieces
  tab.press("u")
  expect saved(tab) == one(:walkway, 10, -10, 1) + one(:walkway, 0, 0, 0)
}

test "the stage keeps up with a structure, so that no press is lost" {
  tab = open_town(axles(2, 0, 0, 0))
  tab.press("u")
  for _ in 0..20 { tab.press("u") }
  expect saved(tab) == axles(2, 0, 0, 20)
}

test "in an empty town Raise and Lower do nothing, from the front or from aside" {
  is_by_key = each(true, false)
  tab = open_town([])
  for button in ["Raise", "Raise", "Lower", "Lower"] { use(tab, button, is_by_key) }
  tab.click("Step aside")
  wait(1s)
  for button in ["Raise", "Lower"] { use(tab, button, is_by_key) }
  expect saved(tab).is_empty() and tab.is_disabled("Undo") and tab.is_visible("Step back")
}

test "in an empty town Delete only steps back from aside" {
  tab = open_town([])
  tab.click("Step aside")
  wait(1s)
  tab.press("delete")
  expect saved(tab).is_empty() and tab.is_disabled("Undo") and tab.is_visible("Step aside")
}
