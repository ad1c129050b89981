import test_tabs { css, open_tab }
import ./helpers { count_of, open_town, press_all, remark }
import ./rules/samples { penrose_stair }

with test_tabs

test "clearing the town can be undone, and clearing it twice is one step" {
  tab = open_town(penrose_stair())
  tab.click("Clear the town")
  tab.click("Clear the town")
  expect tab.count(css(".piece")) == 0
  tab.click("Undo")
  expect tab.count(css(".piece")) == 10 and tab.is_disabled("Undo")
}

test "Undo can't wipe out what another tab has built" {
  first = open_town(penrose_stair())
  first.click("Clear the town")
  second = open_tab("/")
  second.click("Rebuild the old town")
  expect count_of(first, "house") == 4 and first.is_disabled("Undo")
}

test "three tabs that take turns on two requests and the prints lose none of each other's work" {
  first = open_town(penrose_stair())
  (second, third) = (open_tab("/"), open_tab("/"))
  for (tab, title) in [(first, "Three Right Angles"), (second, "Downhill Both Ways")] {
    tab.click("Requests")
    tab.click(title)
  }

  for tab in [first, second, third] { tab.click("Make a print") }
  for tab in [third, first, second] { tab.click("Hang it in Prints") }
  press_all(first, "t right right right right right")
  press_all(second, "left 1 left left 2 up 1 up")
  press_all(first, "down down down")

  third.reload()
  third.click("Prints")
  expect third.texts(css(".gallery h3"))
    == ["Downhill Both Ways", "Three Right Angles", "My Impossible Town"]
  third.click("Requests")
  expect third.texts(css(".seals .fulfilled")) == ["2", "4"]
  for title in ["Three Right Angles", "Downhill Both Ways"] {
    third.click("{title}, fulfilled")
    expect third.is_visible("Fulfilled")
  }
}

test "a saved town that can't be read gives way to the old town" {
  tab = open_town([])
  tab.store(:local, "town", `{"pieces":[{"kind":"moat"}]}`)
  tab.reload()
  expect count_of(tab, "house") == 4
}

test "the town can still be changed when nothing can be saved" {
  tab = open_town(penrose_stair())
  tab.set_storage_full(true)
  tab.click("Rebuild the old town")
  expect count_of(tab, "house") == 4
}

test "a second loop is announced, even if it's just like the first" {
  twin = penrose_stair()[..9].map(piece => Piece { ..piece, x: piece.x + 9 })
  tab = open_town(penrose_stair() + twin)
  tab.press("up")
  expect remark(tab) == "Endless stair. Climbs 3 flights on every lap."
}

test "a town that was cleared can still be brought back after a look at the requests" {
  tab = open_town(penrose_stair())
  tab.click("Clear the town")
  tab.click("Requests")
  tab.click("Your town")
  tab.press("ctrl+z")
  expect tab.count(css(".piece")) == 10
}

test "so it can after another tab has worked on a request" {
  first = open_town(penrose_stair())
  first.click("Clear the town")
  second = open_tab("/")
  second.click("Requests")
  second.click("The Miller’s Thirst")
  second.press("left")
  first.press("ctrl+z")
  expect first.count(css(".piece")) == 10
}
