import test_tabs { BrowserTab, css, wait }
import ./helpers {
  click_cell, click_in_place, is_asking, middle_of, open_on_screen, point_in_window, saved,
  tap_in_window,
}
import ./rules/old_town { old_town }
import ./rules/piece { Piece }
import ./rules/samples { one, without }

with test_tabs

fn click_twice(tab: BrowserTab, button: Str) {
  tab.hover(button)
  click_in_place(tab)
  wait(120ms)
  click_in_place(tab)
}

test "a double click on Cancel erases nothing, but a click a second later does" {
  set_time_limit(2m)
  tab = open_on_screen(old_town(), 1280, 800)
  tab.click("Erase")
  click_cell(tab, 3.0, -4.0, -1.0)
  tab.click("Clear the town")
  click_twice(tab, "Cancel")
  expect not is_asking(tab) and saved(tab) == without(old_town(), 3, -4, -1)
  wait(1s)
  click_in_place(tab)
  expect saved(tab) == without(without(old_town(), 3, -4, -1), 7, 0, 7)
}

test "a double click that closes the help, a print or a question builds nothing" {
  set_time_limit(2m)
  tab = open_on_screen(old_town(), 1280, 800)
  for (opener, closer) in [("How to build", "Close"), ("Make a print", "Cancel")] {
    tab.click(opener)
    click_twice(tab, closer)
    expect not is_asking(tab) and saved(tab) == old_town() and tab.is_disabled("Undo")
  }

  tab.click("Erase")
  click_cell(tab, 3.0, -4.0, -1.0)
  tab.click("Walkway")
  tab.click("Clear the town")
  click_twice(tab, "Clear")
  expect saved(tab).is_empty()
}

// Apart from Prints, each of these opens or closes a dialog.
const tour = [
  "How to build", "Close", "Make a print", "Cancel", "Make a print", "Hang it in Prints",
  "Clear the town", "Cancel", "Clear the town", "Clear", "Prints", "Build on My Impossible Town",
  "Cancel", "Build on My Impossible Town", "Replace", "Rebuild the old town", "Rebuild", "Prints",
  "Take down My Impossible Town", "Cancel", "Take down My Impossible Town", "Take it down",
]

fn press_at(tab: BrowserTab, x: F64, y: F64, is_touch: Bool) {
  if is_touch {
    tap_in_window(tab, x, y)
  } else {
    point_in_window(tab, x, y)
    click_in_place(tab)
  }
}

fn state_of(tab: BrowserTab) -> (Text, List<Text>, List<Piece>) {
  (tab.screen(), tab.texts(css(":focus")), saved(tab))
}

test "on any button that opens or closes a dialog, a double click does just what one click does" {
  set_time_limit(5m)
  (width, height, is_touch) = each((1280, 800, false), (390, 664, true), (568, 320, true))
  tab = open_on_screen(one(:house, 0, 0, 0), width, height, is_touch: is_touch)
  for i, button in tour {
    // This scrolls to it.
    tab.hover(button)
    (x, y) = middle_of(tab.bounding_box(button))
    was_asking = is_asking(tab)
    press_at(tab, x, y, is_touch)
    expect (is_asking(tab) != was_asking) == (button != "Prints")
    after_one = state_of(tab)

    // A finger doesn't come down twice on the very same spot, and some people click three times.
    for _ in 0..=i % 2 {
      wait(120ms)
      press_at(tab, x + if is_touch { 12.0 } else { 2.0 }, y, is_touch)
      expect state_of(tab) == after_one
    }

    wait(6s)
  }
}
