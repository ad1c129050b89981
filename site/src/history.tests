import browser
import test_tabs { css, open_tab }
import ./helpers { click_and_agree, count_of, open_town, press_all, saved }
import ./layout { Layout }
import ./rules/piece { Piece }
import ./rules/samples { penrose_stair }
import ./viewport { Bounds, Pixel, Viewport }

with test_tabs

test "clearing the town can be undone, and clearing it twice is one step" {
  tab = open_town(penrose_stair())
  click_and_agree(tab, "Clear the town")
  click_and_agree(tab, "Clear the town")
  expect tab.count(css(".piece")) == 0
  tab.click("Undo")
  expect tab.count(css(".piece")) == 10 and tab.is_disabled("Undo")
}

test "Undo can't wipe out what another tab has built" {
  first = open_town(penrose_stair())
  click_and_agree(first, "Clear the town")
  second = open_tab("/")
  click_and_agree(second, "Rebuild the old town")
  expect count_of(first, "house") == 4 and first.is_disabled("Undo")
}

test "a town that was cleared can still be brought back after a look at the requests" {
  tab = open_town(penrose_stair())
  click_and_agree(tab, "Clear the town")
  tab.click("Requests")
  tab.click("Your town")
  tab.press("ctrl+z")
  expect tab.count(css(".piece")) == 10
}

test "a town that was cleared can still be brought back after another tab has worked on a request" {
  first = open_town(penrose_stair())
  click_and_agree(first, "Clear the town")
  second = open_tab("/")
  second.click("Requests")
  second.click("The Miller’s Thirst")
  second.press("left")
  first.press("ctrl+z")
  expect first.count(css(".piece")) == 10
}

type Deed = build | start_over | undo | change_town

// What one of two tabs does, and whether it's the second.
type Turns = List<(Deed, Bool)> where it.size <= 12

// The turns are taken in two towns: the mill's, and the player's own.
fn town_of(is_mill: Bool) -> Request? {
  if is_mill { Request.mill } else { none }
}

// A stage that fills the window. With it, a test of many runs needn't move to Chromium.
data BareStage {}

BareStage is Layout {
  fn viewport(self) -> Viewport {
    stage = Bounds.from_corner(0.0, 0.0, 1280.0, 800.0)
    Viewport { stage, window: stage, trays: [] }
  }

  fn scroll_to_stage(self) {}
  fn pixel_of(self, _event: browser.MouseEvent) -> Pixel { Pixel {} }
  fn control_at(self, _pixel: Pixel) -> browser.Element? { none }
}

test "Undo takes back a tab's changes to the open town, unless another tab has changed it since" (
  turns: Turns,
) with Layout = BareStage {} {
  set_time_limit(2m)
  tabs = [open_town(penrose_stair()[..1]), open_tab("/")]
  for tab in tabs { tab.click("Pause") }
  var at_mill = [false, false]

  // For each tab and town, these are the town before and after each change that's left to undo.
  var changes = Map<(Int, Bool), List<(List<Piece>, List<Piece>)>>()

  // Each run ends by trying Undo in both towns.
  for (deed, is_second) in turns + [(Deed.change_town, false), (Deed.undo, false)].repeat(2) {
    who = if is_second { 1 } else { 0 }
    (tab, is_mill) = (tabs[who], at_mill[who])
    (open, shut) = (town_of(is_mill), town_of(not is_mill))
    (before, other) = (saved(tab, request: open), saved(tab, request: shut))
    match deed {
      :build => press_all(tab, if is_mill { "5 left" } else { "1 left" })
      :start_over => click_and_agree(tab, if is_mill { "Start over" } else { "Clear the town" })
      :undo => tab.press("ctrl+z")
      :change_town => {
        tab.click(if is_mill { "Your town" } else { "Requests" })
        if not is_mill { tab.click("The Miller’s Thirst") }
        at_mill[who] = not is_mill
      }
    }

    after = saved(tab, request: open)
    edit made = changes.get_or_insert((who, is_mill), [])
    is_untouched = made.last()?.1 == before
    if deed == :undo and is_untouched {
      expect after == made.pop()?.0
    } else if deed is :undo | :change_town {
      expect after == before
    } else if after != before {
      if not is_untouched { made.clear() }
      made.push((before, after))
    }

    expect saved(tab, request: shut) == other
  }
}
