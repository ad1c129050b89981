import test_tabs { css, open_tab, wait }
import ./helpers { count_of, ledger_lines, open_town, press_all, remark, saved }
import ./rules/mason { Mason, walkway }
import ./rules/samples { lone_walkway }

with test_tabs

test "an endless stair can be built from nothing with the keys, as the help says" {
  tab = open_town([])
  press_all(tab, "right 2 right right 1 right down down down 2 left 1 left")
  expect ledger_lines(tab).is_empty()
  tab.press("up")
  expect remark(tab) == "Endless stair. Climbs 3 flights on every lap."
}

test "the README's first endless stair works as it's shown" {
  tab = open_tab("/")
  tab.set_frame_rate(4)
  tab.click("Clear the town")
  for (keys, walkways, stairs) in [
    ("1 right", 1, 0),
    ("2 right right", 1, 2),
    ("1 right down down down", 5, 2),
    ("2 left", 5, 3),
    ("1 left up", 7, 3),
  ] {
    press_all(tab, keys)
    expect (count_of(tab, "walkway"), count_of(tab, "stair")) == (walkways, stairs)
  }

  expect remark(tab) == "Endless stair. Climbs 3 flights on every lap."
  expect tab.count(css("[data-role=pilgrim]")) == 3
  tab.click("Step aside")
  wait(1s)
  expect remark(tab) == "Seen from here, 1 join has come apart."
}

test "a ring that climbs and comes down again is merely possible, and its wheel is still" {
  tab = open_town([])
  press_all(tab, "5 up 8 up 5 up left left 6 f down 5 down right")
  expect ledger_lines(tab) == ["Rises 1 and falls 1, which sums to zero."]
  expect tab.texts(css(".ledger dd"))[0] == "0 of 1"
}

test "the cursor comes out at a tower's top, and a taller tower gains more" {
  tab = open_town([])
  press_all(tab, "down down down down down 3 h down 1 right right right right")
  expect ledger_lines(tab) == ["Climbs 15 flights on every lap."]
}

test "an arrow walks where there's already a piece, and says why it can't build" {
  tab = open_town(Mason(:walkway).lay(:north_east, [walkway]).pieces)
  tab.press("down")
  expect remark(tab) == "On a walkway."
  press_all(tab, "5 down")
  expect remark(tab) == "A channel doesn’t fit that end."
  press_all(tab, "2 down left")
  expect remark(tab) == "This stair has no end to the north-west."
  expect count_of(tab, "walkway") == 2 and count_of(tab, "stair") == 1
}

test "axles are built from a wheel's side with the keys, and nothing else fits there" {
  tab = open_town(Mason(:wheel).pieces)
  press_all(tab, "a up")
  expect remark(tab) == "An axle doesn’t fit that end."
  press_all(tab, "1 right")
  expect remark(tab) == "A walkway doesn’t fit that end."
  press_all(tab, "a right right down up")
  expect remark(tab) == "On an axle." and count_of(tab, "axle") == 3
  press_all(tab, "left left")
  expect remark(tab) == "On a wheel."
  press_all(tab, "right delete")
  expect count_of(tab, "axle") == 2
  tab.press("ctrl+z")
  tab.reload()
  expect count_of(tab, "axle") == 3
}

test "a lift is built on an axle with the keys, and its foot takes both axles and paths" {
  tab = open_town(Mason(:axle).pieces)
  press_all(tab, "l h right a right left 1 down up")
  expect remark(tab) == "On a lift."
  press_all(tab, "left")
  expect remark(tab) == "On an axle."
  press_all(tab, "right t")
  expect remark(tab) == "On top of a lift."
  press_all(tab, "a up")
  expect remark(tab) == "An axle doesn’t fit that end."
  press_all(tab, "1 up")
  saved = tab.stored(:local, "town") else ""
  for piece in [
    `"lift","x":1,"y":0,"z":0`,
    `"axle","x":2,"y":0,"z":0`,
    `"walkway","x":1,"y":1,"z":0`,
    `"walkway","x":1,"y":-1,"z":15`,
  ] {
    expect saved.contains(piece)
  }
}

test "with the eraser in hand an arrow builds nothing, and Backspace erases" {
  tab = open_town(lone_walkway())
  press_all(tab, "e right")
  expect remark(tab) == "Press Delete to erase, or choose a piece to build."
  expect saved(tab) == lone_walkway()
  tab.press("backspace")
  expect saved(tab).is_empty()
}
