import test_tabs { css, wait }
import ./helpers { click_cell, ledger_lines, open_town, remark }
import ./rules/old_town { old_town }
import ./rules/piece { Piece }
import ./rules/samples { honest_stream, moved, penrose_stream, undecided_stream }

with test_tabs

test "from the side the one false join opens and the wheel stops, until you step back" {
  tab = open_town(penrose_stream())
  tab.click("Step aside")
  wait(2s)
  expect ledger_lines(tab).is_empty() and tab.texts(css(".ledger dd"))[0] == "0 of 1"
  expect tab.count(css(".gap")) == 1 and tab.count(css(".markers")) == 0
  expect remark(tab) == "Seen from here, 1 join has come apart."
  tab.click("Step back")
  wait(2s)
  expect tab.texts(css(".ledger dd"))[0] == "1 of 1" and tab.count(css(".gap")) == 0
}

test "an honest town holds together from the side" {
  tab = open_town(honest_stream())
  tab.click("Step aside")
  wait(2s)
  expect remark(tab) == "Nothing comes apart. This town could really be built."
  expect ledger_lines(tab) == ["Rises 1 and falls 1, which sums to zero."]
}

test "a click from the side steps back, and doesn't build where it can't be seen to" {
  tab = open_town(penrose_stream())
  tab.click("Step aside")
  wait(2s)
  click_cell(tab, 3.0, 1.0, 0.0)
  wait(2s)
  expect tab.is_visible("Step aside") and tab.is_disabled("Undo")
}

test "a key that builds, or another town, brings you straight back to the front" {
  tab = open_town(penrose_stream())
  tab.click("Step aside")
  wait(500ms)
  tab.press("delete")
  expect tab.count(css(".gap")) == 0 and tab.count(css(".cursor")) == 1
  tab.click("Step aside")
  wait(500ms)
  tab.click("Requests")
  wait(1s)
  expect tab.is_visible("Step aside") and tab.count(css(".markers")) == 1
}

test "from the side the ledger says that stepping back brings the loops back, where that's so" {
  gone = "The loops that only seemed to close are gone, but only until you step back."
  no_loop = "No loop rises or falls yet. Everything here is depressingly possible."
  towns: List<(List<Piece>, List<Text>)> = [
    (old_town(), [gone]),
    (undecided_stream(), [gone]),
    (penrose_stream() + moved(honest_stream(), -6, 6), [gone]),
    ([], [no_loop]),
    // This has a false join, but no loop.
    (penrose_stream()[..5] + penrose_stream()[6..], [no_loop]),
    (honest_stream(), []),
  ]

  (pieces, notes) = each(towns)
  tab = open_town(pieces)
  tab.click("Pause")
  tab.click("Step aside")
  wait(1s)
  expect tab.texts(css(".ledger p")) == notes
  tab.click("Step back")
  wait(1s)
  expect not tab.is_visible(gone)
}
