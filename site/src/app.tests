import json
import test_tabs { css, open_tab }
import ./helpers { open_town, press_all }
import ./rules/old_town { old_town }
import ./rules/piece { Piece }
import ./rules/samples { axles, housed_hoist, millers_stream, moved, one, penrose_stair }
import ./rules/town { Town }

with test_tabs

test "the old town is drawn, with its people and its wheel" {
  tab = open_tab("/")
  expect tab.count(css(".piece[data-kind=stair]")) == 9
  expect tab.count(css(".figure[data-role=pilgrim]")) == 6
  expect tab.count(css(".figure[data-role=merry]")) == 4
  expect tab.count(css(".figure[data-role=wheel]")) == 1
}

test "the ledger lists the old town's loops" {
  tab = open_tab("/")
  expect tab.texts(css(".ledger li span")) == [
    "Climbs 9 flights on every lap.",
    "Climbs 12 flights on every lap.",
    "Falls 18 flights on every lap, and turns 1 wheel.",
  ]
  expect tab.texts(css(".ledger dd")) == ["1 of 1", "4 of 4"]
}

test "the light that was chosen is kept" {
  tab = open_tab("/")
  morning = tab.attribute(css(".sky"), "style")
  tab.type("Light", "Dusk")
  tab.reload()
  expect tab.value("Light") == "dusk" and tab.attribute(css(".sky"), "style") != morning
}

// Four old towns side by side, which is nearly as many pieces as a town can have.
fn large_town() -> List<Piece> {
  [(0, 0), (12, -12), (14, 14), (26, 2)].flat_map(((x, y)) => {
    old_town().map(piece => Piece { ..piece, x: piece.x + x, y: piece.y + y })
  })
}

test "a town that's nearly full still works" {
  set_time_limit(2m)
  tab = open_town(large_town())
  expect tab.texts(css(".ledger dd")) == ["4 of 4", "16 of 16"]
  expect tab.count(css(".ledger li")) == 12
}

// The mill drives a row of axles, with as many lifts and houses along it as a town has room for.
fn large_works() -> List<Piece> {
  millers_stream()
    + axles(80, 1, -2, -1)
    + List
      .filled_by(78, i => { one(:lift, 3 + i, -3, -1) + one(:house, 3 + i, -4, 11) })
      .flat_map(it => it)
}

test "a full town of axles and lifts still works" {
  set_time_limit(2m)
  tab = open_town(large_works())
  expect large_works().size == 250
  expect tab.texts(css(".ledger dd")) == ["1 of 1", "0 of 78", "0 of 78"]
  expect tab.is_visible("This works has 1 turning wheel, and needs 78.")
}

test "all of a full town of axles and lifts can be raised at once" {
  set_time_limit(2m)
  tab = open_town(large_works())
  press_all(tab, "p u u")
  expect tab.stored(:local, "town") == json.encode(Town.of(moved(large_works(), 0, 0, z: 1)))
  expect tab.texts(css(".ledger dd")) == ["1 of 1", "0 of 78", "0 of 78"]
}

test "nothing that a person does at random breaks the page" {
  set_time_limit(2m)
  tab = open_town(each(penrose_stair(), housed_hoist()))
  tab.run_random_steps(60)
}
