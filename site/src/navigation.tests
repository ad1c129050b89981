import json
import test_tabs { BrowserTab, css, open_tab }
import ./rules/request { Request }
import ./rules/samples { copy_of, moved, penrose_stair, square_by_the_stair }
import ./helpers {
  click_and_agree, click_cell, count_of, go_to_request, open_saves, open_town, press_all, remark,
  store_answer,
}

with test_tabs

fn goals_met(tab: BrowserTab) -> Int { tab.count(css(".goals .met")) }

test "the first request is fulfilled by a click in its gap, as its tip says" {
  tab = open_town([])
  tab.click("Take a request")
  expect goals_met(tab) == 0 and not tab.is_visible("Fulfilled")
  click_cell(tab, 3.0, 2.0, 5.5)
  expect goals_met(tab) == 1 and tab.is_visible("Fulfilled")
  expect remark(tab) == "The request is fulfilled!"
  tab.click("Next request")
  expect tab.texts(css(".letter h2")) == ["Downhill Both Ways"] and not tab.is_visible("Fulfilled")
  expect tab.texts(css(".seals .fulfilled")) == ["1"]
}

test "a request needs all of its goals, and its seal outlasts starting over" {
  tab = open_town([])
  tab.click("Requests")
  tab.click("Three Right Angles")
  expect goals_met(tab) == 1 and tab.count(css(".seals .fulfilled")) == 0
  press_all(tab, "t right right right right right down down down")
  expect goals_met(tab) == 2 and tab.is_visible("Fulfilled")
  click_and_agree(tab, "Start over")
  expect not tab.is_visible("Fulfilled") and count_of(tab, "walkway") == 1
  expect tab.texts(css(".seals .fulfilled")) == ["4"]
}

test "each request keeps its own town, and Undo doesn't reach from one into another" {
  tab = open_town([])
  tab.press("up")
  tab.click("Requests")
  expect tab.is_disabled("Undo")
  tab.click("The Miller’s Thirst")
  tab.press("left")
  tab.reload()
  expect count_of(tab, "channel") == 6
  tab.click("Your town")
  expect tab.count(css(".piece")) == 1
  tab.click("Requests")
  expect count_of(tab, "channel") == 6
}

test "a piece that came with the request can't be erased" {
  tab = open_town([])
  tab.click("Take a request")
  press_all(tab, "delete delete")
  expect remark(tab) == "That piece came with the request, and has to stay."
  expect tab.is_disabled("Undo")
}

test "the sketch shows what's left to build, and is put away for the next request" {
  tab = open_town([])
  tab.click("Requests")
  tab.click("Downhill Both Ways")
  tab.click("Architect’s sketch")
  expect tab.count(css(".sketch > g")) == 5
  tab.press("left")
  expect tab.count(css(".sketch > g")) == 4
  tab.click("The Great Fall")
  expect tab.count(css(".sketch > g")) == 0
}

test "an arrow key on the tabs changes the tab, and builds nothing" {
  tab = open_town([])
  tab.press_in("Your town", "right")
  expect tab.texts(css(".letter h2")) == ["The Missing Flight"] and tab.is_disabled("Undo")
}

test "the second and third requests can be met by following their tips" {
  tab = open_town([])
  tab.click("Requests")
  tab.click("Downhill Both Ways")
  expect tab.texts(css(".ledger dd")) == ["0 of 0", "0 of 2"]
  press_all(tab, "left 1 left left 2 up 1 up")
  expect tab.texts(css(".ledger dd")) == ["0 of 0", "2 of 2"]
  tab.click("Next request")
  press_all(tab, "6 left left 5 left down down down right right")
  expect tab.texts(css(".ledger dd"))[0] == "1 of 1"
  expect tab.texts(css(".seals .fulfilled")) == ["2", "3"]
}

test "a request says so when there are too many ways round to try" {
  tab = open_town([])
  tab.click("Take a request")
  expect not tab.has_text(css(".letter"), "too many ways round")
  maze = moved(penrose_stair() + square_by_the_stair(6), -9, 9)
  store_answer(tab, :missing_flight, Request.missing_flight.given() + maze)
  expect tab.has_text(css(".letter"), "too many ways round") and goals_met(tab) == 0
}

test "a saved answer that left the monks' gap open keeps its pieces and its seal, but isn't thanked" {
  tab = open_town([])
  store_answer(tab, :missing_flight, Request.missing_flight.given() + copy_of(:missing_flight))
  tab.store(:local, "fulfilled", `["missing_flight"]`)
  tab.reload()
  tab.click("Requests")
  tab.click("The Missing Flight, fulfilled")
  expect tab.count(css(".piece")) == 31 and tab.texts(css(".seals .fulfilled")) == ["1"]
  expect goals_met(tab) == 0 and not tab.is_visible("Fulfilled")
  click_cell(tab, 3.0, 2.0, 5.5)
  expect goals_met(tab) == 1 and tab.is_visible(Request.missing_flight.thanks())
}

test "each checklist says that it's the given pieces that count" {
  stair = "An endless stair that climbs every stair and tower that you were given,"
  stream = "An endless stream that falls through every wheel and waterfall that you were given,"
  residents = "The resident of every house that you were given walks downhill both ways"
  wheels = "One endless loop through every wheel that you were given"
  towers = "One endless loop through every tower that you were given"
  turns = "Every wheel that you were given turns"
  runs = "Every lift that you were given runs"
  riders = "{residents}, and wouldn’t if the lifts that you were given stood still"
  checklists: List<List<Text>> = [
    ["{stair} and gains 6 flights or more"],
    [residents],
    [wheels],
    [towers, "Not a single Stair piece (done)"],
    [
      "One endless loop through every waterfall that you were given",
      wheels,
      "{stream} and drops 18 flights or more",
    ],
    [
      "{stair} rises in all four directions, and has only four level pieces",
      "One endless loop through every stair that you were given",
    ],
    [wheels, "{stream} and drops 9 flights or more"],
    [towers, residents],
    [
      "An endless stair over both bridges that you were given, and one endless stream that runs under both and falls through both wheels that you were given",
      wheels,
      residents,
    ],
    [turns, runs],
    [turns, runs, riders],
    [turns, runs, riders],
  ]

  tab = open_town([])
  tab.click("Requests")
  for i, request in Request.all {
    tab.click(request.title)
    expect tab.texts(css(".goals li")) == checklists[i]
  }
}

test "each request with lifts is fulfilled by the last piece of its sketch, and wins its seal" {
  request = each(Request.granary, Request.doctor, Request.almshouses)
  last = request.plan().last_where(piece => piece.kind == :axle) else panic("it has axles")
  tab = open_town([])
  tab.click("Pause")
  store_answer(tab, request, request.plan().filter(piece => piece != last))
  go_to_request(tab, request)
  tab.click("Architect’s sketch")
  expect goals_met(tab) == 1 and tab.count(css(".sketch > g")) == 1
  tab.click("Axle")
  click_cell(tab, F64(last.x), F64(last.y), F64(last.z))
  expect goals_met(tab) == request.goals().size and tab.is_visible(request.thanks())
  expect tab.texts(css(".seals .fulfilled")) == ["{Int(request) + 1}"]
}

// Opens the page with these seals won, and with the last request answered by its plan.
fn open_career(seals: [Request]) -> BrowserTab {
  tab = open_saves([("fulfilled", json.encode(seals))])
  tab.click("Pause")
  store_answer(tab, :almshouses, Request.almshouses.plan())
  tab
}

test "Requests, and the last request's thanks, lead to the first that has no seal" {
  tab = open_career(Request.all.filter(request => request != :mill))
  tab.click("Requests")
  expect tab.texts(css(".letter h2")) == ["The Miller’s Thirst"]
  tab.click("Two Lifts, One Wheel, fulfilled")
  expect not tab.is_visible("Retire to your town")
  tab.click("Next request")
  expect tab.texts(css(".letter h2")) == ["The Miller’s Thirst"]
}

test "with all twelve seals, the last request's thanks lead to the player's own town" {
  tab = open_career(Request.all)
  tab.click("Requests")
  tab.click("Two Lifts, One Wheel, fulfilled")
  expect not tab.is_visible("Next request")
  tab.click("Retire to your town")
  expect tab.texts(css(".letter h2")) == ["If it looks joined, it is."]
  expect tab.attribute("Your town", "aria-selected") == "true" and count_of(tab, "house") == 4
}
