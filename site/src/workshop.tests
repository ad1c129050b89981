import browser
import test_tabs { BrowserTab, css, open_tab }
import ./helpers { click_and_agree, count_of, is_asking, open_town, press_all, remark, saved }
import ./layout { Layout }
import ./rules/samples { lone_walkway, one, penrose_stair }
import ./viewport { Bounds, Pixel, Viewport }

with test_tabs

test "clearing the town can be undone, and clearing it twice is one step" {
  tab = open_town(penrose_stair())
  click_and_agree(tab, "Clear the town")
  click_and_agree(tab, "Clear the town")
  expect tab.count(css(".piece")) == 0
  tab.click("Undo")
  expect tab.count(css(".piece")) == 10 and tab.is_disabled("Undo")
}

test "Undo can't wipe out what another tab has built" {
  first = open_town(penrose_stair())
  click_and_agree(first, "Clear the town")
  second = open_tab("/")
  click_and_agree(second, "Rebuild the old town")
  expect count_of(first, "house") == 4 and first.is_disabled("Undo")
}

test "three tabs that take turns on two requests and the prints lose none of each other's work" {
  first = open_town(penrose_stair())
  (second, third) = (open_tab("/"), open_tab("/"))
  for (tab, title) in [(first, "Three Right Angles"), (second, "Downhill Both Ways")] {
    tab.click("Requests")
    tab.click(title)
  }

  for tab in [first, second, third] { tab.click("Make a print") }
  for tab in [third, first, second] { tab.click("Hang it in Prints") }
  press_all(first, "t right right right right right")
  press_all(second, "left 1 left left 2 up 1 up")
  press_all(first, "down down down")

  third.reload()
  third.click("Prints")
  expect third.texts(css(".gallery h3"))
    == ["Downhill Both Ways", "Three Right Angles", "My Impossible Town"]
  third.click("Requests")
  expect third.texts(css(".seals .fulfilled")) == ["2", "4"]
  for title in ["Three Right Angles", "Downhill Both Ways"] {
    third.click("{title}, fulfilled")
    expect third.is_visible("Fulfilled")
  }
}

test "a saved town that can't be read gives way to the old town" {
  tab = open_town([])
  tab.store(:local, "town", `{"pieces":[{"kind":"moat"}]}`)
  tab.reload()
  expect count_of(tab, "house") == 4
}

test "the town can still be changed when nothing can be saved" {
  tab = open_town(penrose_stair())
  tab.set_storage_full(true)
  click_and_agree(tab, "Rebuild the old town")
  expect count_of(tab, "house") == 4
}

test "a second loop is announced, even if it's just like the first" {
  twin = penrose_stair()[..9].map(piece => Piece { ..piece, x: piece.x + 9 })
  tab = open_town(penrose_stair() + twin)
  tab.press("up")
  expect remark(tab) == "Endless stair. Climbs 3 flights on every lap."
}

test "a town that was cleared can still be brought back after a look at the requests" {
  tab = open_town(penrose_stair())
  click_and_agree(tab, "Clear the town")
  tab.click("Requests")
  tab.click("Your town")
  tab.press("ctrl+z")
  expect tab.count(css(".piece")) == 10
}

test "a town that was cleared can still be brought back after another tab has worked on a request" {
  first = open_town(penrose_stair())
  click_and_agree(first, "Clear the town")
  second = open_tab("/")
  second.click("Requests")
  second.click("The Miller’s Thirst")
  second.press("left")
  first.press("ctrl+z")
  expect first.count(css(".piece")) == 10
}

type Deed = build | start_over | undo | change_town

// What one of two tabs does, and whether it's the second.
type Turns = List<(Deed, Bool)> where it.size <= 12

// The turns are taken in two towns: the mill's, and the player's own.
fn town_of(is_mill: Bool) -> Request? {
  if is_mill { Request.mill } else { none }
}

// A stage that fills the window. With it, a test of many runs needn't move to Chromium.
data BareStage {}

BareStage is Layout {
  fn viewport(self) -> Viewport {
    stage = Bounds.from_corner(0.0, 0.0, 1280.0, 800.0)
    Viewport { stage, window: stage, trays: [] }
  }

  fn scroll_to_stage(self) {}
  fn pixel_of(self, _event: browser.MouseEvent) -> Pixel { Pixel {} }
  fn control_at(self, _pixel: Pixel) -> browser.Element? { none }
}

test "Undo takes back a tab's changes to the open town, unless another tab has changed it since" (
  turns: Turns,
) with Layout = BareStage {} {
  set_time_limit(2m)
  tabs = [open_town(penrose_stair()[..1]), open_tab("/")]
  for tab in tabs { tab.click("Pause") }
  var at_mill = [false, false]

  // For each tab and town, these are the town before and after each change that's left to undo.
  var changes = Map<(Int, Bool), List<(List<Piece>, List<Piece>)>>()

  // Each run ends by trying Undo in both towns.
  for (deed, is_second) in turns + [(Deed.change_town, false), (Deed.undo, false)].repeat(2) {
    who = if is_second { 1 } else { 0 }
    (tab, is_mill) = (tabs[who], at_mill[who])
    (open, shut) = (town_of(is_mill), town_of(not is_mill))
    (before, other) = (saved(tab, request: open), saved(tab, request: shut))
    match deed {
      :build => press_all(tab, if is_mill { "5 left" } else { "1 left" })
      :start_over => click_and_agree(tab, if is_mill { "Start over" } else { "Clear the town" })
      :undo => tab.press("ctrl+z")
      :change_town => {
        tab.click(if is_mill { "Your town" } else { "Requests" })
        if not is_mill { tab.click("The Miller’s Thirst") }
        at_mill[who] = not is_mill
      }
    }

    after = saved(tab, request: open)
    edit made = changes.get_or_insert((who, is_mill), [])
    is_untouched = made.last()?.1 == before
    if deed == :undo and is_untouched {
      expect after == made.pop()?.0
    } else if deed is :undo | :change_town {
      expect after == before
    } else if after != before {
      if not is_untouched { made.clear() }
      made.push((before, after))
    }

    expect saved(tab, request: shut) == other
  }
}

test "one click and a reload don't cost the player their town" {
  tab = open_town(penrose_stair())
  tab.click(each("Clear the town", "Rebuild the old town"))
  tab.reload()
  expect tab.count(css(".piece")) == 10
}

test "one click and a reload don't cost the player their answer to a request" {
  tab = open_town([])
  tab.click("Requests")
  tab.click("The Miller’s Thirst")
  tab.press("left")
  tab.click("Start over")
  tab.reload()
  expect count_of(tab, "channel") == 6
}

// All that a question has to leave alone.
fn towns_and_undo(tab: BrowserTab) -> (Int, Text?, Text?, Bool, Bool) {
  (
    tab.count(css(".piece")),
    tab.stored(:local, "town"),
    tab.stored(:local, "attempts"),
    tab.is_disabled("Undo"),
    tab.is_disabled("Redo"),
  )
}

const old_walkways = old_town().count(piece => piece.kind == :walkway)

test "Clear and Rebuild ask first, a no changes nothing, and a yes is one step to undo" {
  (button, yes, left) = each(
    ("Clear the town", "Clear", List<Piece>()),
    ("Rebuild the old town", "Rebuild", old_town()),
  )
  tab = open_tab("/")
  press_all(tab, "right right ctrl+z")
  before = towns_and_undo(tab)
  expect count_of(tab, "walkway") == old_walkways + 1
  tab.click(button)
  expect tab.has_text(css("dialog"), "until you close or reload the page")
  expect tab.has_text(css("dialog"), "To keep it for good, make a print")
  if each(false, true) { tab.press("escape") } else { tab.click("Cancel") }
  expect not is_asking(tab) and towns_and_undo(tab) == before
  tab.click("Redo")
  expect count_of(tab, "walkway") == old_walkways + 2

  built = saved(tab)
  tab.click(button)
  tab.click(yes)
  expect not is_asking(tab) and saved(tab) == left
  tab.click("Undo")
  expect saved(tab) == built
}

test "Clear and Rebuild ask if all that was done to the old town is one piece erased" {
  tab = open_tab("/")
  press_all(tab, "delete delete")
  tab.click(each("Clear the town", "Rebuild the old town"))
  expect is_asking(tab) and count_of(tab, "walkway") == old_walkways - 1
}

test "Clear doesn't ask once a piece that was erased from the old town has been built again" {
  tab = open_tab("/")
  press_all(tab, "delete delete down")
  expect count_of(tab, "walkway") == old_walkways
  tab.click("Clear the town")
  expect not is_asking(tab) and tab.count(css(".piece")) == 0
}

test "on a first visit Clear and Rebuild ask nothing" {
  tab = open_tab("/")
  tab.click("Clear the town")
  expect not is_asking(tab) and tab.count(css(".piece")) == 0
  tab.click("Rebuild the old town")
  expect not is_asking(tab) and saved(tab) == old_town()
}

test "Start over asks only once something has been built" {
  tab = open_town(penrose_stair())
  tab.click("Requests")
  tab.click("The Miller’s Thirst")
  tab.click("Start over")
  expect not is_asking(tab)
  tab.press("left")
  before = towns_and_undo(tab)
  tab.click("Start over")
  expect tab.has_text(css("dialog"), "until you close or reload the page")
  tab.press("escape")
  expect count_of(tab, "channel") == 6 and towns_and_undo(tab) == before
  tab.click("Start over")
  tab.click("Take it away")
  expect saved(tab, request: :mill) == Request.mill.given()
}

test "keys that are pressed while Clear asks don't change the town behind its question" {
  tab = open_town(penrose_stair()[..1])
  press_all(tab, "left left ctrl+z")
  before = towns_and_undo(tab)
  tab.click("Clear the town")
  press_all(tab, each("left", "delete delete", "ctrl+z", "ctrl+shift+z"))
  tab.press("escape")
  expect not is_asking(tab) and towns_and_undo(tab) == before
}

test "what another tab builds while Clear asks outlasts a no, and Undo brings it back after a yes" {
  first = open_town(penrose_stair()[..1])
  second = open_tab("/")
  first.click("Clear the town")
  second.press("left")
  if each(false, true) {
    first.click("Clear")
    expect second.count(css(".piece")) == 0
    first.click("Undo")
  } else {
    first.click("Cancel")
  }

  expect first.count(css(".piece")) == 2 and second.count(css(".piece")) == 2
}

test "a piece with no room or no stone, and a move too far, are refused in words and leave no Undo" {
  set_time_limit(2m)
  full = List.filled_by(250, i => Piece { kind: :walkway, x: i % 25, y: i / 25, z: 0 })
  refusals: List<(List<Piece>, Text, Text)> = [
    (
      one(:walkway, 1, 0, 1) + lone_walkway(),
      "right",
      "Something is already there, as far as anyone can see.",
    ),
    (full, "right", "The town has no stone left. Take a piece away first."),
    (one(:walkway, 0, 0, 9999), ". u", "This structure can’t go any further from the ground."),
  ]

  (pieces, keys, words) = each(refusals)
  tab = open_town(pieces)
  press_all(tab, keys)
  expect remark(tab) == words and saved(tab) == pieces and tab.is_disabled("Undo")
}

test "a piece that's two flights too high to join is built, and says so" {
  pieces = one(:walkway, 2, 0, -2) + lone_walkway()
  tab = open_town(pieces)
  tab.press("right")
  expect saved(tab).map(it => (it.kind, it.x, it.y, it.z))[2..] == [(:walkway, 1, 0, 0)]
  expect remark(tab) == "Nearly. This is 2 flights too high to join."
}
