import test_tabs { BrowserTab, css, wait }
import ../helpers { click_cell, ledger_lines, open_town }
import ../rules/samples { double_hoist, hoist, overloaded_hoist, without }

with test_tabs

fn figures(tab: BrowserTab) -> List<Text> { tab.texts(css(".ledger dd")) }

const stream = "Falls 3 flights on every lap, and turns 1 wheel."
const no_wheel = "This works has 0 turning wheels, and needs 1."

test "the hoist's lift runs, but not from aside, or with its stream or its axles cut" {
  tab = open_town(hoist())
  tab.click("Pause")
  expect tab.texts(css(".ledger dt"))
    == ["Wheels turning", "Lifts running", "Residents downhill both ways"]
  expect figures(tab) == ["1 of 1", "1 of 1", "0 of 0"] and ledger_lines(tab) == [stream]
  tab.click("Step aside")
  wait(1s)
  expect figures(tab) == ["0 of 1", "0 of 1", "0 of 0"] and ledger_lines(tab) == [no_wheel]
  tab.click("Step back")
  wait(1s)
  tab.click("Erase")
  click_cell(tab, -4.0, -2.0, -3.0)
  expect figures(tab) == ["0 of 1", "0 of 1", "0 of 0"]
  tab.click("Undo")
  click_cell(tab, 3.0, -2.0, -1.0)
  expect figures(tab) == ["1 of 1", "0 of 1", "0 of 0"] and ledger_lines(tab) == [stream, no_wheel]
}

test "the ledger says what an overloaded works has and needs, until it has it" {
  short = open_town(overloaded_hoist())
  expect figures(short) == ["1 of 1", "0 of 2", "0 of 0"]
  expect ledger_lines(short) == [stream, "This works has 1 turning wheel, and needs 2."]
  enough = open_town(double_hoist())
  expect figures(enough) == ["2 of 2", "2 of 2", "0 of 0"]
    and ledger_lines(enough) == [stream, stream]
}

test "axles without a lift add nothing to the ledger" {
  tab = open_town(without(hoist(), 7, -2, -1))
  expect figures(tab) == ["1 of 1", "0 of 0"] and ledger_lines(tab) == [stream]
}
