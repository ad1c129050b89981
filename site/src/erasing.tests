// The eraser marks the piece that's under the mouse, and a click takes no other.
import test_tabs { BrowserTab, css, wait }
import ./helpers { open_on_screen, point_at_cell, press_all, saved }
import ./rules/old_town { old_town }
import ./rules/samples { without }

with test_tabs

// The position in the town of the piece that's red.
fn marked(tab: BrowserTab) -> Int? {
  if tab.count(css(".doomed")) == 0 { return none }
  (try tab.attribute(css(":nth-child(1 of .doomed)"), "data-piece")).to_int()
}

fn click_in_place(tab: BrowserTab) {
  tab.pointer_down()
  tab.pointer_up()
}

test "when a key moves the view under a resting mouse, the mark goes to what a click then takes" {
  set_time_limit(2m)
  (keys, taken) = each(
    ("- -", old_town().find_where(it => (it.x, it.y, it.z) == (6, 2, 6))),
    ("shift+right", none),
  )
  tab = open_on_screen(old_town(), 1280, 800)
  tab.click("Erase")
  point_at_cell(tab, 3.0, -4.0, -1.0)
  expect marked(tab) == old_town().find_where(it => (it.x, it.y, it.z) == (3, -4, -1))
  press_all(tab, keys)
  wait(1s)
  expect marked(tab) == taken
  click_in_place(tab)
  expect saved(tab) == if taken is none { old_town() } else { without(old_town(), 6, 2, 6) }
}
