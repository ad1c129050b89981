// The eraser marks the piece that's under the mouse, and a click takes no other.
import random
import test_tabs { BrowserTab, css, wait }
import ./art/aim { piece_under }
import ./art/lens { Dot }
import ./art/scene { Scene }
import ./helpers {
  click_cell, click_in_place, count_of, frame_of, middle_of, open_town, placement_of, point_at_cell,
  point_in_window, press_all, saved, screen,
}
import ./rules/ledger { Ledger }
import ./rules/mason { Mason }
import ./rules/old_town { old_town }
import ./rules/piece { Piece }
import ./rules/samples { without }

with test_tabs

// The position in the town of the piece that's red.
fn marked(tab: BrowserTab) -> Int? {
  if tab.count(css(".doomed")) == 0 { return none }
  (try tab.attribute(css(":nth-child(1 of .doomed)"), "data-piece")).to_int()
}

test "when a key moves the view under a resting mouse, the mark goes to what a click then takes" {
  set_time_limit(2m)
  (keys, taken) = each(
    ("- -", old_town().find_where(it => (it.x, it.y, it.z) == (6, 2, 6))),
    ("shift+right", none),
  )
  tab = open_town(old_town(), paused_on: screen(1280, 800))
  tab.click("Erase")
  point_at_cell(tab, 3.0, -4.0, -1.0)
  expect marked(tab) == old_town().find_where(it => (it.x, it.y, it.z) == (3, -4, -1))
  press_all(tab, keys)
  wait(1s)
  expect marked(tab) == taken
  click_in_place(tab)
  expect saved(tab) == if taken is none { old_town() } else { without(old_town(), 6, 2, 6) }
}

// The piece at this point of the window, going by where the browser has drawn the stage.
fn piece_under_pixel(tab: BrowserTab, x: F64, y: F64) -> Int? {
  stage = tab.bounding_box(css("#town"))
  (left, top, width, height) = frame_of(tab)
  (middle, (across, down, scale)) = (middle_of(stage), placement_of(tab))
  pixels = min(stage.width / width, stage.height / height)
  dot = Dot {
    x: (left + width / 2.0 + (x - middle.0) / pixels - across) / scale,
    y: (top + height / 2.0 + (y - middle.1) / pixels - down) / scale,
  }

  piece_under(Scene.of(Ledger.of(saved(tab))).layers, dot)
}

type Upset = zoom_in | zoom_out | look | show_all | drag | aside_and_back | resize | scroll

test "however the view has moved, the red piece is under the mouse, and a click takes just that" {
  set_time_limit(5m)
  var rng = random.new(each(1, 2))

  // This is a solid floor, so that there's nearly always some piece to take.
  floor = List.filled_by(100, i => Piece { kind: :walkway, x: i % 10, y: i / 10, z: 0 })
  tab = open_town(floor, paused_on: screen(800, 600))
  tab.press("e")
  var upsets = Upset.all[..] + Upset.all, taken = 0
  rng.shuffle(edit upsets)
  for upset in upsets {
    var x = F64(300 + rng.below(200)), y = F64(170 + rng.below(60))
    point_in_window(tab, x, y)
    match upset {
      :zoom_in => tab.press("=")
      :zoom_out => tab.press("-")
      :look => tab.press("shift+" + ["left", "right", "up", "down"][rng.below(4)])
      :show_all => press_all(tab, "= shift+up 0")
      :drag => {
        tab.pointer_down()
        (x, y) = (x + 30.0, y + 10.0)
        point_in_window(tab, x, y)
        tab.pointer_up()
      }
      :aside_and_back => {
        press_all(tab, "s =")
        click_in_place(tab)
      }
      :resize => tab.resize(700 + rng.below(150), 600)
      // Showing a cursor that's off the stage scrolls the page back.
      :scroll => {
        tab.scroll_by(css(".shift-buttons"), 0.0, 130.0)
        point_in_window(tab, x, y)
        for _ in 0..9 { tab.press("shift+up") }
        tab.press(".")
      }
    }

    wait(100ms)
    (before, under) = (saved(tab), piece_under_pixel(tab, x, y))
    expect marked(tab) == under
    click_in_place(tab)
    expect saved(tab) == if under is some(i) { before[..i] + before[i + 1..] } else { before }
    if under is not none { taken += 1 }
    press_all(tab, "ctrl+z 0")
  }

  expect taken >= 12
}

test "the eraser takes a piece by its arches or its roof, and nothing from the open sky" {
  tab = open_town(Mason(:walkway).start_again(:house, 3, -3).pieces)
  tab.click("Erase")
  click_cell(tab, 0.0, 0.0, 5.0)
  expect tab.count(css(".piece")) == 2
  click_cell(tab, 0.0, 0.0, -3.0)
  expect count_of(tab, "walkway") == 0 and count_of(tab, "house") == 1
  click_cell(tab, 3.0, -3.0, 4.0)
  expect tab.count(css(".piece")) == 0
}

test "the eraser takes the cottage that's pointed at, and not the walkway that it hides" {
  tab = open_town(Mason(:walkway).start_again(:house, 1, 1).pieces)
  tab.click("Erase")
  click_cell(tab, 0.0, 0.0, 0.0)
  expect count_of(tab, "house") == 0 and count_of(tab, "walkway") == 1
}
