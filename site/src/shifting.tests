// Raise and Lower, as the player meets them.
import test_tabs { BrowserTab, css, open_tab }
import ./helpers {
  click_cell, go_to_request, has_cursor_at, ledger_lines, open_town, press_all, remark, saved,
  screen, store_answer, tap_cell,
}
import ./rules/old_town { old_town }
import ./rules/piece { Piece }
import ./rules/request { Request }
import ./rules/samples {
  hoist, lift_with_houses, moved, one, own, penrose_stair, shafting, stranded_hoist,
}

with test_tabs

fn lifts_running(tab: BrowserTab) -> Text { tab.texts(css(".ledger dd"))[1] }

test "a lift that's lowered onto its axle runs, with the cursor still on its top" {
  tab = open_town(stranded_hoist())
  tab.press("t")
  expect lifts_running(tab) == "0 of 1" and has_cursor_at(tab, 7.0, -2.0, 12.0)
  tab.press("d")
  expect saved(tab) == hoist() and lifts_running(tab) == "1 of 1"
  expect has_cursor_at(tab, 7.0, -2.0, 11.0)
  tab.click("Undo")
  expect saved(tab) == stranded_hoist() and lifts_running(tab) == "0 of 1"
  tab.click("Redo")
  expect lifts_running(tab) == "1 of 1"
  tab.reload()
  expect lifts_running(tab) == "1 of 1"
}

test "a mill that's raised to its lift takes the lift along at the next press, with any tool" {
  set_time_limit(2m)
  tab = open_town(stranded_hoist())
  tab.click("Pause")
  click_cell(tab, 3.0, -2.0, -1.0)
  tab.press(each("1", "l", "e"))
  tab.press("u")
  expect saved(tab) == moved(shafting(), 0, 0, z: 1) + one(:lift, 7, -2, 0)
  expect lifts_running(tab) == "1 of 1"
  tab.press("u")
  expect saved(tab) == moved(shafting(), 0, 0, z: 2) + one(:lift, 7, -2, 1)
  expect lifts_running(tab) == "1 of 1" and has_cursor_at(tab, 3.0, -2.0, 1.0)
  press_all(tab, "ctrl+z ctrl+z")
  expect saved(tab) == stranded_hoist() and tab.is_disabled("Undo")
}

test "what only seems to touch is raised too, and what's only beside it isn't" {
  tab = open_town(shafting() + one(:lift, 8, -1, 2) + one(:walkway, 3, -1, -1))
  press_all(tab, ", u")
  expect saved(tab)
    == moved(shafting(), 0, 0, z: 1) + one(:lift, 8, -1, 3) + one(:walkway, 3, -1, -1)
  expect lifts_running(tab) == "1 of 1"
}

test "all of a print of the Mayor's knot is raised by one of its houses" {
  set_time_limit(2m)
  tab = open_town([])
  tab.click("Pause")
  store_answer(tab, :knot, Request.knot.plan())
  go_to_request(tab, :knot)
  for button in ["Make a print", "Hang it in Prints", "Prints"] { tab.click(button) }
  tab.click("Build on The Mayor’s Knot")
  tab.click("Replace")
  click_cell(tab, -3.0, -10.0, 1.0)
  tab.press("u")
  expect saved(tab).size == 48 and saved(tab) == moved(own(:knot), 0, 0, z: 1)
  expect tab.texts(css(".ledger dd")) == ["2 of 2", "2 of 2"] and remark(tab) == ""
}

test "a stopped lift is lowered with the houses at both its landings" {
  tab = open_town(lift_with_houses())
  press_all(tab, each(", d", ", . d"))
  expect saved(tab) == moved(lift_with_houses(), 0, 0, z: -1)
}

test "lowering the granary's axles fulfills its request, and then they stay with its wheel" {
  plan = Request.granary.plan()
  too_high = plan.map(it => if it.kind == :axle { Piece { ..it, z: 0 } } else { it })
  tab = open_town([])
  tab.click("Pause")
  store_answer(tab, :granary, too_high)
  go_to_request(tab, :granary)
  expect tab.texts(css(".goals .met")) == ["{Request.granary.goals()[0].text()} (done)"]
  click_cell(tab, 3.0, -2.0, 0.0)
  tab.press("d")
  expect saved(tab, request: :granary) == plan and remark(tab) == "The request is fulfilled!"
  expect tab.count(css(".goals .met")) == 2 and tab.texts(css(".seals .fulfilled")) == ["10"]

  tab.press(each("u", "d"))
  expect remark(tab) == "Part of this structure came with the request, and has to stay where it is."
  expect saved(tab, request: :granary) == plan
  tab.click("Undo")
  expect tab.count(css(".goals .met")) == 1 and tab.is_disabled("Undo")
}

test "a move that closes a loop announces it" {
  tab = open_town(penrose_stair()[..9] + moved(penrose_stair()[9..], 0, 0, z: -1))
  press_all(tab, "u")
  expect ledger_lines(tab).is_empty()
  tab.press("u")
  expect remark(tab) == "Endless stair. Climbs 3 flights on every lap."
}

test "a move that's blocked says so, and is no step of Undo" {
  pieces = one(:walkway, 0, 0, 2) + one(:walkway, 0, 0, 0)
  tab = open_town(pieces)
  press_all(tab, "u u")
  expect remark(tab) == "Something is in the way, as far as anyone can see."
  expect saved(tab) == pieces and tab.is_disabled("Undo") and has_cursor_at(tab, 0.0, 0.0, 0.0)
}

test "two tabs that move structures by turns lose neither's work, and Undo can't wipe it out" {
  first = open_town(one(:walkway, 0, 0, 0) + one(:axle, 3, 0, 0))
  second = open_tab("/")
  first.press(",")
  second.press("d")
  for _ in 0..2 {
    first.press("u")
    second.press("d")
  }

  expect saved(first) == one(:walkway, 0, 0, 2) + one(:axle, 3, 0, -2) and first.is_disabled("Undo")
}

test "the cursor stays on its piece and deck through Undo and Redo of a move" {
  pieces = one(:lift, 0, 0, 0) + one(:walkway, 4, 0, 0)
  tab = open_town(pieces)
  press_all(tab, ", t u u ctrl+z")
  expect has_cursor_at(tab, 0.0, 0.0, 13.0)
  press_all(tab, "ctrl+z ctrl+shift+z ctrl+shift+z")
  expect has_cursor_at(tab, 0.0, 0.0, 14.0)
  press_all(tab, "ctrl+z ctrl+z d")
  expect saved(tab) == one(:lift, 0, 0, -1) + one(:walkway, 4, 0, 0)
}

test "the cursor stays on its piece even when Undo puts a piece just like it where it was" {
  // The walkways at a tower's foot and top are twelve flights apart.
  pieces = one(:walkway, 1, 0, 0) + one(:walkway, 1, 0, 12) + one(:tower, 0, 0, 0)
  tab = open_town(pieces)
  tab.press(".")
  for key in ["u", "ctrl+z"] {
    for _ in 0..12 { tab.press(key) }
  }

  expect saved(tab) == pieces and has_cursor_at(tab, 1.0, 0.0, 0.0)
}

test "on a phone, a finger alone raises the mill to its lift, and takes that back" {
  set_time_limit(2m)
  tab = open_town(stranded_hoist(), paused_on: screen(390, 844, is_touch: true))
  tab.tap("Lift")
  tap_cell(tab, 3.0, -2.0, -1.0)
  tab.tap("Raise")
  expect saved(tab) == moved(hoist(), 0, 0, z: 1) and lifts_running(tab) == "1 of 1"
  tab.tap("Raise")
  expect saved(tab) == moved(hoist(), 0, 0, z: 2) and lifts_running(tab) == "1 of 1"
  tab.tap("Undo")
  tab.tap("Undo")
  expect saved(tab) == stranded_hoist()
}

// The colors of each house, its height in pixels, and the color of its resident's coat.
fn looks_of_houses(tab: BrowserTab) -> List<(List<Text?>, F64, Text?)> {
  List.filled_by(45, it => it).filter(it => old_town()[it].kind == :house).map(index => {
    house = "[data-piece='{index}']"
    colors = List.filled_by(tab.count(css("{house} > *")), i => {
      tab.attribute(css("{house} > :nth-child({i + 1})"), "style")
    })

    coat = tab.attribute(css("{house} + .figure > :nth-child(2)"), "style")
    (colors, tab.bounding_box(css(house)).height.round(), coat)
  })
}

// A lamp and a tree each add their own number of shapes to a piece.
fn shape_counts(tab: BrowserTab) -> List<Int> {
  List.filled_by(45, index => tab.count(css("[data-piece='{index}'] > *")))
}

test "the old town's houses, residents, trees and lamps look the same after it's raised" {
  set_time_limit(2m)
  tab = open_tab("/")
  press_all(tab, "p .")
  (houses, counts) = (looks_of_houses(tab), shape_counts(tab))
  expect houses.size == 4 and houses.any(it => it.0.any(color => not houses[0].0.has(color)))
  for flights in 1..=3 {
    tab.press("u")
    expect saved(tab) == moved(old_town(), 0, 0, z: flights)
    expect shape_counts(tab) == counts and looks_of_houses(tab) == houses
  }

  tab.reload()
  expect shape_counts(tab) == counts and looks_of_houses(tab) == houses
}
