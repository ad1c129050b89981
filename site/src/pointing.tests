import test_tabs { css, open_tab, wait }
import ./helpers { click_cell, count_of, ledger_lines, open_town, point_at_cell, remark, spot_of }
import ./rules/mason { Mason }
import ./rules/piece { Piece }
import ./rules/samples { penrose_stair, penrose_stream }

with test_tabs

test "a click in the gap closes an endless stair, and Undo opens it again" {
  tab = open_town(penrose_stair()[..9])
  point_at_cell(tab, 0.0, 1.0, 0.0)
  expect tab.count(css(".spark")) == 2
  click_cell(tab, 0.0, 1.0, 0.0)
  expect remark(tab) == "Endless stair. Climbs 3 flights on every lap."
  expect tab.count(css(".figure[data-role=pilgrim]")) == 3

  tab.click("Undo")
  expect ledger_lines(tab).is_empty() and tab.count(css(".figure")) == 0 and remark(tab) == ""
  tab.click("Redo")
  tab.reload()
  expect ledger_lines(tab) == ["Climbs 3 flights on every lap."]
}

test "a piece goes on empty ground, and a second click there builds nothing" {
  tab = open_town([])
  click_cell(tab, 2.0, -1.0, 0.0)
  click_cell(tab, 2.0, -1.0, 0.0)
  expect count_of(tab, "walkway") == 1
  expect (tab.stored(:local, "town") else "").contains(`"x":2,"y":-1,"z":0`)
}

test "a piece that only nearly meets another says so, and doesn't join it" {
  tab = open_town(Mason(:walkway).start_again(:walkway, 2, 0, 1).pieces)
  click_cell(tab, 0.7, 0.0, 0.0)
  expect remark(tab) == "Nearly. This is 1 flight too low to join."
}

test "erasing part of a stream stops its wheel" {
  tab = open_town(penrose_stream())
  expect tab.texts(css(".ledger dd"))[0] == "1 of 1"
  tab.click("Erase")
  click_cell(tab, 0.0, 0.0, 0.0)
  expect tab.texts(css(".ledger dd"))[0] == "0 of 1"
  expect count_of(tab, "channel") == 6 and tab.count(css("#picture .ink-current")) == 0
}

test "a drag pans without building, and a click afterward still lands where it points" {
  tab = open_town(penrose_stair()[..9])
  (x, y) = spot_of(0.0, 1.0, 0.0)
  tab.point_at(css("#town"), x, y)
  tab.pointer_down()
  tab.point_at(css("#town"), x + 150.0, y + 40.0)
  tab.pointer_up()
  expect tab.is_disabled("Undo")
  tab.pointer_down()
  tab.pointer_up()
  expect ledger_lines(tab) == ["Climbs 3 flights on every lap."]
}

test "a finger builds too, and a right click doesn't" {
  tab = open_town(penrose_stair()[..9])
  point_at_cell(tab, 0.0, 1.0, 0.0)
  tab.right_click(css("#town"))
  expect tab.is_disabled("Undo")
  (x, y) = spot_of(0.0, 1.0, 0.0)
  tab.finger_down(css("#town"), x, y)
  tab.finger_up()
  expect ledger_lines(tab) == ["Climbs 3 flights on every lap."]
}

test "a click lands where it points when the town is zoomed in" {
  tab = open_town(Mason(:walkway).pieces)
  tab.click("Zoom in")
  tab.click("Zoom in")

  // The frame's center is 5 below the walkway's, and everything is now 1.96 times as far from it.
  tab.point_at(css("#town"), 3.0 * 41.569 * 1.96, 5.0 + (24.0 - 5.0) * 1.96)
  tab.pointer_down()
  tab.pointer_up()
  expect (tab.stored(:local, "town") else "").contains(`"x":2,"y":-1,"z":0`)
}

test "a white dot builds, even where it lies over the edge of another piece" {
  built_on = Piece { kind: :stair, x: 0, y: 0, z: -1, facing: :south_east }
  tab = open_town([built_on, Piece { kind: :stair, x: 1, y: 0, z: 1 }])
  tab.click("Stair")
  tab.click("Down")

  // The dot is at (0.9, 0, 0), and this is a little above its middle.
  click_cell(tab, 0.86, -0.04, 0.0)
  expect count_of(tab, "stair") == 3
}

test "an axle has a spark at each drive end that it would join, and is built and erased by a click" {
  tab = open_town(Mason(:wheel).start_again(:axle, 3, 1, 3).start_again(:walkway, 1, 1).pieces)
  tab.click("Axle")
  point_at_cell(tab, 0.9, 0.0, 0.0)
  expect tab.count(css(".spark")) == 2
  click_cell(tab, 0.9, 0.0, 0.0)
  expect count_of(tab, "axle") == 2
  tab.click("Erase")
  click_cell(tab, 1.0, 0.0, 0.0)
  expect count_of(tab, "axle") == 1 and tab.count(css(".piece")) == 3
}

test "a finger builds a lift on an axle, and erases it through its open frame" {
  tab = open_town(Mason(:axle).pieces)
  for (tool, z, layers) in [("Lift", 0.0, 2), ("Erase", 2.0, 0)] {
    tab.click(tool)
    (x, y) = spot_of(0.9, 0.0, z)
    tab.finger_down(css("#town"), x, y)
    tab.finger_up()
    expect count_of(tab, "lift") == layers and count_of(tab, "axle") == 1
  }
}
