import test_tabs { BrowserTab, css, wait }
import ./helpers {
  click_cell, click_in_place, is_asking, middle_of, open_town, point_in_window, saved, screen,
  tap_in_window, walkway_floor,
}
import ./rules/old_town { old_town }
import ./rules/piece { Piece }
import ./rules/samples { one, stranded_hoist, without }

with test_tabs

fn click_twice(tab: BrowserTab, button: Str) {
  tab.hover(button)
  click_in_place(tab)
  wait(120ms)
  click_in_place(tab)
}

test "a double click on Cancel erases nothing, but a click a second later does" {
  set_time_limit(2m)
  tab = open_town(old_town(), paused_on: screen(1280, 800))
  tab.click("Erase")
  click_cell(tab, 3.0, -4.0, -1.0)
  tab.click("Clear the town")
  click_twice(tab, "Cancel")
  expect not is_asking(tab) and saved(tab) == without(old_town(), 3, -4, -1)
  wait(1s)
  click_in_place(tab)
  expect saved(tab) == without(without(old_town(), 3, -4, -1), 7, 0, 7)
}

test "a double click that closes the help, a print or a question builds nothing" {
  set_time_limit(2m)
  tab = open_town(old_town(), paused_on: screen(1280, 800))
  for (opener, closer) in [("How to build", "Close"), ("Make a print", "Cancel")] {
    tab.click(opener)
    click_twice(tab, closer)
    expect not is_asking(tab) and saved(tab) == old_town() and tab.is_disabled("Undo")
  }

  tab.click("Erase")
  click_cell(tab, 3.0, -4.0, -1.0)
  tab.click("Walkway")
  tab.click("Clear the town")
  click_twice(tab, "Clear")
  expect saved(tab).is_empty()
}

// Apart from Prints, each of these opens or closes a dialog.
const tour = [
  "How to build", "Close", "Make a print", "Cancel", "Make a print", "Hang it in Prints",
  "Clear the town", "Cancel", "Clear the town", "Clear", "Prints", "Build on My Impossible Town",
  "Cancel", "Build on My Impossible Town", "Replace", "Rebuild the old town", "Rebuild", "Prints",
  "Take down My Impossible Town", "Cancel", "Take down My Impossible Town", "Take it down",
]

fn press_at(tab: BrowserTab, x: F64, y: F64, is_touch: Bool) {
  if is_touch {
    tap_in_window(tab, x, y)
  } else {
    point_in_window(tab, x, y)
    click_in_place(tab)
  }
}

fn all_that_shows(tab: BrowserTab) -> (Text, Text?, List<Piece>) {
  focus = if tab.count(css(":focus")) > 0 { some(tab.name_of(css(":focus"))) } else { none }
  (tab.screen(), focus, saved(tab))
}

test "on any button that opens or closes a dialog, a double click does just what one click does" {
  set_time_limit(5m)
  (width, height, is_touch) = each((1280, 800, false), (390, 664, true), (568, 320, true))
  tab = open_town(one(:house, 0, 0, 0), paused_on: screen(width, height, is_touch: is_touch))
  for i, button in tour {
    // This scrolls to it.
    tab.hover(button)
    (x, y) = middle_of(tab.bounding_box(button))
    was_asking = is_asking(tab)
    press_at(tab, x, y, is_touch)
    expect (is_asking(tab) != was_asking) == (button != "Prints")
    after_one = all_that_shows(tab)

    // A finger doesn't come down twice on the very same spot, and some people click three times.
    for _ in 0..=i % 2 {
      wait(120ms)
      press_at(tab, x + if is_touch { 12.0 } else { 2.0 }, y, is_touch)
      expect all_that_shows(tab) == after_one
    }

    wait(6s)
  }
}

test "two quick clicks count as two on the town, and on a button that stays where it is" {
  set_time_limit(2m)
  is_touch = each(false, true)

  // The cottage hides the walkway.
  pieces = one(:walkway, 0, 0, 0) + one(:house, 1, 1, 0)
  tab = open_town(pieces, paused_on: screen(1280, 800, is_touch: is_touch))
  tab.press("e")
  for (target, left) in [(walkway_floor(), List<Piece>()), ("Undo", pieces)] {
    (x, y) = middle_of(tab.bounding_box(target))
    for _ in 0..2 {
      press_at(tab, x, y, is_touch)
      wait(120ms)
    }

    expect saved(tab) == left
  }
}

test "a double tap on Lower that scrolls back to the town doesn't build there" {
  tab = open_town(stranded_hoist(), paused_on: screen(390, 664, is_touch: true))
  tab.scroll_by(css(".shift-buttons"), 0.0, 350.0)
  (x, y) = middle_of(tab.bounding_box("Lower"))
  for _ in 0..2 {
    tap_in_window(tab, x, y)
    wait(120ms)
  }

  expect tab.bounding_box(css(".stage")).y.round() == 0.0 and tab.is_disabled("Undo")
}

test "a double click builds nothing on a deck whose middle has to be brought out from under a tray" {
  tab = open_town(one(:walkway, 0, 0, 0), paused_on: screen(1280, 800))
  tray = tab.bounding_box(css(".shift-buttons"))
  (x, y) = middle_of(tab.bounding_box(walkway_floor()))
  point_in_window(tab, x, y)
  tab.pointer_down()
  point_in_window(tab, tray.x + tray.width - 20.0, tray.y + tray.height - 5.0)
  tab.pointer_up()
  for _ in 0..2 {
    press_at(tab, tray.x + tray.width + 5.0, tray.y + tray.height - 5.0, false)
    wait(120ms)
  }

  expect tab.count(css(".cursor")) == 1 and tab.is_disabled("Undo")
}

test "a key works straight after a double click" {
  tab = open_town(one(:house, 0, 0, 0), paused_on: screen(1280, 800))
  tab.click("How to build")
  click_twice(tab, "Close")
  tab.press("enter")
  expect is_asking(tab)
}
