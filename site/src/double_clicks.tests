import test_tabs { BrowserTab, wait }
import ./helpers { click_cell, click_in_place, is_asking, open_on_screen, saved }
import ./rules/old_town { old_town }
import ./rules/samples { without }

with test_tabs

fn click_twice(tab: BrowserTab, button: Str) {
  tab.hover(button)
  click_in_place(tab)
  wait(120ms)
  click_in_place(tab)
}

test "a double click on Cancel erases nothing, but a click a second later does" {
  set_time_limit(2m)
  tab = open_on_screen(old_town(), 1280, 800)
  tab.click("Erase")
  click_cell(tab, 3.0, -4.0, -1.0)
  tab.click("Clear the town")
  click_twice(tab, "Cancel")
  expect not is_asking(tab) and saved(tab) == without(old_town(), 3, -4, -1)
  wait(1s)
  click_in_place(tab)
  expect saved(tab) == without(without(old_town(), 3, -4, -1), 7, 0, 7)
}

test "a double click that closes the help, a print or a question builds nothing" {
  set_time_limit(2m)
  tab = open_on_screen(old_town(), 1280, 800)
  for (opener, closer) in [("How to build", "Close"), ("Make a print", "Cancel")] {
    tab.click(opener)
    click_twice(tab, closer)
    expect not is_asking(tab) and saved(tab) == old_town() and tab.is_disabled("Undo")
  }

  tab.click("Erase")
  click_cell(tab, 3.0, -4.0, -1.0)
  tab.click("Walkway")
  tab.click("Clear the town")
  click_twice(tab, "Clear")
  expect saved(tab).is_empty()
}
