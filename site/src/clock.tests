import test_tabs { BrowserTab, css, open_blank_tab, open_tab, wait }
import ./helpers { origin_of }

with test_tabs

test "the wheel turns until the town is paused" {
  tab = open_tab("/")
  tab.set_frame_rate(4)
  wheel_path = css(".figure[data-role=wheel] path:nth-child(3)")
  at_first = tab.attribute(wheel_path, "d")
  wait(1s)
  tab.click("Pause")
  when_paused = tab.attribute(wheel_path, "d")
  wait(1s)
  expect at_first != when_paused and tab.attribute(wheel_path, "d") == when_paused
}

// Where the old town's six pilgrims are.
fn pilgrims_in(tab: BrowserTab) -> List<(F64, F64)> {
  List.filled_by(6, i => origin_of(tab, css(":nth-child({i + 1} of [data-role=pilgrim])")))
}

test "a browser that asks for reduced motion gets a town that stands still until Play" {
  tab = open_blank_tab()
  tab.set_reduced_motion(true)
  tab.visit("/")
  tab.set_frame_rate(4)
  pilgrims = pilgrims_in(tab)
  wait(2s)
  expect tab.is_visible("Play") and pilgrims_in(tab) == pilgrims
  tab.click("Play")
  wait(2s)
  expect pilgrims_in(tab).all(feet => not pilgrims.has(feet))
}
