import json
import test_tabs { BrowserTab, css, open_tab }
import ./helpers { count_of, open_town, press_all, remark }
import ./rules/samples { penrose_stair }

with test_tabs

test "clearing the town can be undone, and clearing it twice is one step" {
  tab = open_town(penrose_stair())
  tab.click("Clear the town")
  tab.click("Clear the town")
  expect tab.count(css(".piece")) == 0
  tab.click("Undo")
  expect tab.count(css(".piece")) == 10 and tab.is_disabled("Undo")
}

test "Undo can't wipe out what another tab has built" {
  first = open_town(penrose_stair())
  first.click("Clear the town")
  second = open_tab("/")
  second.click("Rebuild the old town")
  expect count_of(first, "house") == 4 and first.is_disabled("Undo")
}

test "three tabs that take turns on two requests and the prints lose none of each other's work" {
  first = open_town(penrose_stair())
  (second, third) = (open_tab("/"), open_tab("/"))
  for (tab, title) in [(first, "Three Right Angles"), (second, "Downhill Both Ways")] {
    tab.click("Requests")
    tab.click(title)
  }

  for tab in [first, second, third] { tab.click("Make a print") }
  for tab in [third, first, second] { tab.click("Hang it in Prints") }
  press_all(first, "t right right right right right")
  press_all(second, "left 1 left left 2 up 1 up")
  press_all(first, "down down down")

  third.reload()
  third.click("Prints")
  expect third.texts(css(".gallery h3"))
    == ["Downhill Both Ways", "Three Right Angles", "My Impossible Town"]
  third.click("Requests")
  expect third.texts(css(".seals .fulfilled")) == ["2", "4"]
  for title in ["Three Right Angles", "Downhill Both Ways"] {
    third.click("{title}, fulfilled")
    expect third.is_visible("Fulfilled")
  }
}

test "a saved town that can't be read gives way to the old town" {
  tab = open_town([])
  tab.store(:local, "town", `{"pieces":[{"kind":"moat"}]}`)
  tab.reload()
  expect count_of(tab, "house") == 4
}

test "the town can still be changed when nothing can be saved" {
  tab = open_town(penrose_stair())
  tab.set_storage_full(true)
  tab.click("Rebuild the old town")
  expect count_of(tab, "house") == 4
}

test "a second loop is announced, even if it's just like the first" {
  twin = penrose_stair()[..9].map(piece => Piece { ..piece, x: piece.x + 9 })
  tab = open_town(penrose_stair() + twin)
  tab.press("up")
  expect remark(tab) == "Endless stair. Climbs 3 flights on every lap."
}

test "a town that was cleared can still be brought back after a look at the requests" {
  tab = open_town(penrose_stair())
  tab.click("Clear the town")
  tab.click("Requests")
  tab.click("Your town")
  tab.press("ctrl+z")
  expect tab.count(css(".piece")) == 10
}

test "so it can after another tab has worked on a request" {
  first = open_town(penrose_stair())
  first.click("Clear the town")
  second = open_tab("/")
  second.click("Requests")
  second.click("The Miller’s Thirst")
  second.press("left")
  first.press("ctrl+z")
  expect first.count(css(".piece")) == 10
}

type Deed = build | start_over | undo | change_town

// What one of two tabs does, and whether it's the second.
type Turns = List<(Deed, Bool)> where it.size <= 12

// The player's own town, or else the mill's, as it's saved.
fn saved_town(tab: BrowserTab, is_mill: Bool) -> Town {
  if not is_mill {
    return json.decode<Town>(tab.stored(:local, "town") else panic("it was saved"))
  }

  towns = json.decode<Map<Request, Town>>(tab.stored(:local, "attempts") else "[]")
  towns.get(:mill) else Town.of(Request.mill.given())
}

test "Undo takes back a tab's changes to the open town, unless another tab has changed it since" (
  turns: Turns,
) {
  set_time_limit(2m)
  tabs = [open_town(penrose_stair()[..1]), open_tab("/")]
  for tab in tabs { tab.click("Pause") }
  var at_mill = [false, false]

  // For each tab and town, these are the town before and after each change that's left to undo.
  var changes = Map<(Int, Bool), List<(Town, Town)>>()

  // Each run ends by trying Undo in both towns.
  for (deed, is_second) in turns + [(Deed.change_town, false), (Deed.undo, false)].repeat(2) {
    who = if is_second { 1 } else { 0 }
    (tab, is_mill) = (tabs[who], at_mill[who])
    (before, other) = (saved_town(tab, is_mill), saved_town(tab, not is_mill))
    match deed {
      :build => press_all(tab, if is_mill { "5 left" } else { "1 left" })
      :start_over => tab.click(if is_mill { "Start over" } else { "Clear the town" })
      :undo => tab.press("ctrl+z")
      :change_town => {
        tab.click(if is_mill { "Your town" } else { "Requests" })
        if not is_mill { tab.click("The Miller’s Thirst") }
        at_mill[who] = not is_mill
      }
    }

    after = saved_town(tab, is_mill)
    edit made = changes.get_or_insert((who, is_mill), [])
    is_untouched = made.last()?.1 == before
    if deed == :undo and is_untouched {
      expect after == made.pop()?.0
    } else if deed is :undo | :change_town {
      expect after == before
    } else if after != before {
      if not is_untouched { made.clear() }
      made.push((before, after))
    }

    expect saved_town(tab, not is_mill) == other
  }
}

test "one click and a reload don't cost the player their town" {
  tab = open_town(penrose_stair())
  tab.click(each("Clear the town", "Rebuild the old town"))
  tab.reload()
  expect tab.count(css(".piece")) == 10
}

test "nor their answer to a request" {
  tab = open_town([])
  tab.click("Requests")
  tab.click("The Miller’s Thirst")
  tab.press("left")
  tab.click("Start over")
  tab.reload()
  expect count_of(tab, "channel") == 6
}
