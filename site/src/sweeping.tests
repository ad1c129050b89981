import test_tabs { BrowserTab, css, open_tab }
import ./helpers { count_of, is_asking, open_town, press_all, saved }
import ./rules/old_town { old_town }
import ./rules/piece { Piece }
import ./rules/request { Request }
import ./rules/samples { penrose_stair }

with test_tabs

test "one click and a reload don't cost the player their town" {
  tab = open_town(penrose_stair())
  tab.click(each("Clear the town", "Rebuild the old town"))
  tab.reload()
  expect tab.count(css(".piece")) == 10
}

test "one click and a reload don't cost the player their answer to a request" {
  tab = open_town([])
  tab.click("Requests")
  tab.click("The Miller’s Thirst")
  tab.press("left")
  tab.click("Start over")
  tab.reload()
  expect count_of(tab, "channel") == 6
}

// All that a question has to leave alone.
fn towns_and_undo(tab: BrowserTab) -> (Int, Text?, Text?, Bool, Bool) {
  (
    tab.count(css(".piece")),
    tab.stored(:local, "town"),
    tab.stored(:local, "attempts"),
    tab.is_disabled("Undo"),
    tab.is_disabled("Redo"),
  )
}

const old_walkways = old_town().count(piece => piece.kind == :walkway)

test "Clear and Rebuild ask first, a no changes nothing, and a yes is one step to undo" {
  (button, yes, left) = each(
    ("Clear the town", "Clear", List<Piece>()),
    ("Rebuild the old town", "Rebuild", old_town()),
  )
  tab = open_tab("/")
  press_all(tab, "right right ctrl+z")
  before = towns_and_undo(tab)
  expect count_of(tab, "walkway") == old_walkways + 1
  tab.click(button)
  expect tab.has_text(css("dialog"), "until you close or reload the page")
  expect tab.has_text(css("dialog"), "To keep it for good, make a print")
  if each(false, true) { tab.press("escape") } else { tab.click("Cancel") }
  expect not is_asking(tab) and towns_and_undo(tab) == before
  tab.click("Redo")
  expect count_of(tab, "walkway") == old_walkways + 2

  built = saved(tab)
  tab.click(button)
  tab.click(yes)
  expect not is_asking(tab) and saved(tab) == left
  tab.click("Undo")
  expect saved(tab) == built
}

test "Clear and Rebuild ask if all that was done to the old town is one piece erased" {
  tab = open_tab("/")
  press_all(tab, "delete delete")
  tab.click(each("Clear the town", "Rebuild the old town"))
  expect is_asking(tab) and count_of(tab, "walkway") == old_walkways - 1
}

test "Clear doesn't ask once a piece that was erased from the old town has been built again" {
  tab = open_tab("/")
  press_all(tab, "delete delete down")
  expect count_of(tab, "walkway") == old_walkways
  tab.click("Clear the town")
  expect not is_asking(tab) and tab.count(css(".piece")) == 0
}

test "on a first visit Clear and Rebuild ask nothing" {
  tab = open_tab("/")
  tab.click("Clear the town")
  expect not is_asking(tab) and tab.count(css(".piece")) == 0
  tab.click("Rebuild the old town")
  expect not is_asking(tab) and saved(tab) == old_town()
}

test "Start over asks only once something has been built" {
  tab = open_town(penrose_stair())
  tab.click("Requests")
  tab.click("The Miller’s Thirst")
  tab.click("Start over")
  expect not is_asking(tab)
  tab.press("left")
  before = towns_and_undo(tab)
  tab.click("Start over")
  expect tab.has_text(css("dialog"), "until you close or reload the page")
  tab.press("escape")
  expect count_of(tab, "channel") == 6 and towns_and_undo(tab) == before
  tab.click("Start over")
  tab.click("Take it away")
  expect saved(tab, request: :mill) == Request.mill.given()
}

test "keys that are pressed while Clear asks don't change the town behind its question" {
  tab = open_town(penrose_stair()[..1])
  press_all(tab, "left left ctrl+z")
  before = towns_and_undo(tab)
  tab.click("Clear the town")
  press_all(tab, each("left", "delete delete", "ctrl+z", "ctrl+shift+z"))
  tab.press("escape")
  expect not is_asking(tab) and towns_and_undo(tab) == before
}

test "what another tab builds while Clear asks outlasts a no, and Undo brings it back after a yes" {
  first = open_town(penrose_stair()[..1])
  second = open_tab("/")
  first.click("Clear the town")
  second.press("left")
  if each(false, true) {
    first.click("Clear")
    expect second.count(css(".piece")) == 0
    first.click("Undo")
  } else {
    first.click("Cancel")
  }

  expect first.count(css(".piece")) == 2 and second.count(css(".piece")) == 2
}
