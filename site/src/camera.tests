import test_tabs { BrowserTab, css, wait }
import ./helpers {
  click_and_agree, frame_of, middle_of, numbers_in, open_town, placement_of, press_all, saved,
  screen, spot_of, walkway_floor,
}
import ./rules/samples { lone_walkway, moved, penrose_stair }

with test_tabs

// Whether a corner of every piece is on the stage. This doesn't allow for a pan or a zoom.
fn shows_every_piece(tab: BrowserTab) -> Bool {
  (left, top, width, height) = frame_of(tab)
  for layer in 1..=tab.count(css(".piece")) {
    path = css("#picture > g > :nth-child({layer} of .piece) > :first-child")
    corner = numbers_in(tab, path, "d")
    if not (left < corner[0] < left + width and top < corner[1] < top + height) { return false }
  }

  true
}

test "Undo shows a cleared town again, wherever it was built" {
  tab = open_town(moved(penrose_stair(), 30, 0))
  click_and_agree(tab, "Clear the town")
  tab.click("Undo")
  expect shows_every_piece(tab)
}

test "a town that's rebuilt from aside can be seen" {
  tab = open_town(moved(penrose_stair(), 30, 0))
  tab.click("Step aside")
  wait(2s)
  click_and_agree(tab, "Rebuild the old town")
  tab.click("Show the whole town")
  expect shows_every_piece(tab)
}

test "whenever a whole town arrives it's in view, from either side" {
  (clear, rebuild) = ("Clear the town", "Rebuild the old town")
  tab = open_town(moved(penrose_stair(), each(30, -8), 0))
  is_aside = each(false, true)
  if is_aside {
    tab.click("Step aside")
    wait(1s)
  }

  for button in [each(clear, rebuild), "Undo", "Redo", each(clear, rebuild), "Undo"] {
    click_and_agree(tab, button)
    expect shows_every_piece(tab)
  }

  tab.click(if is_aside { "Step back" } else { "Step aside" })
  wait(1s)
  expect shows_every_piece(tab)
}

test "the keys can look to the right of a town that's zoomed in, and that builds nothing" {
  tab = open_town(penrose_stair())
  tab.press("=")
  (x, y, scale) = placement_of(tab)
  tab.press("shift+right")
  after = placement_of(tab)
  expect after.0 < x and (after.1, after.2) == (y, scale) and tab.is_disabled("Undo")
}

test "the keys can bring any piece to the middle of the stage, and stay zoomed in" {
  tab = open_town(penrose_stair())
  press_all(tab, "= = = =")
  (left, top, width, height) = frame_of(tab)
  for piece in penrose_stair() {
    (x, y) = spot_of(F64(piece.x), F64(piece.y), F64(piece.z))
    var presses = 0
    loop {
      (moved_x, moved_y, scale) = placement_of(tab)
      across = (x * scale + moved_x - left) / width - 0.5
      down = (y * scale + moved_y - top) / height - 0.5
      expect scale > 3.8 and presses < 20
      if across.abs() > 0.1 {
        tab.press(if across > 0.0 { "shift+right" } else { "shift+left" })
      } else if down.abs() > 0.1 {
        tab.press(if down > 0.0 { "shift+down" } else { "shift+up" })
      } else {
        break
      }

      presses += 1
    }
  }
}

test "zooming in and out can be put right by showing the whole town" {
  tab = open_town(penrose_stair())
  tab.click("Zoom in")
  expect (tab.attribute(css("#picture"), "transform") else "").ends_with("scale(1.4)")
  tab.click("Zoom out")
  tab.click("Zoom out")
  expect (tab.attribute(css("#picture"), "transform") else "").contains("scale(0.71")
  tab.click("Show the whole town")
  expect tab.attribute(css("#picture"), "transform") == "translate(0 0) scale(1)"
}

test "the wheel zooms round the pointer, the keys zoom from 0.3 to 6, and none of that is an edit" {
  tab = open_town(lone_walkway())
  before = middle_of(tab.bounding_box(walkway_floor()))
  tab.scroll_by(walkway_floor(), 0.0, -200.0)
  after = middle_of(tab.bounding_box(walkway_floor()))
  expect placement_of(tab).2.to_fixed(2) == "1.35"
  expect (after.0 - before.0).hypot(after.1 - before.1) <= 1.0
  for (key, times, scale) in [("=", 6, 6.0), ("-", 10, 0.3), ("0", 1, 1.0)] {
    for _ in 0..times { tab.press(key) }
    expect placement_of(tab).2 == scale
  }

  expect tab.is_disabled("Undo")
}

test "two fingers that spread to twice their distance double the picture, and build nothing" {
  tab = open_town(lone_walkway(), paused_on: screen(390, 664, is_touch: true))
  fingers = [(1, -60.0), (2, 60.0)]
  for (finger, x) in fingers { tab.finger_down(css("#town"), x, -100.0, finger: finger) }
  for (finger, x) in fingers {
    tab.finger_move(css("#town"), 2.0 * x, -100.0, finger: finger)
  }

  for (finger, _) in fingers { tab.finger_up(finger: finger) }
  expect placement_of(tab).2.to_fixed(2) == "2.00"
  expect saved(tab) == lone_walkway() and tab.is_disabled("Undo")
}
