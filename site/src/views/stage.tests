import test_tabs { BrowserTab, css, wait }
import ../art/lens { Dot, Lens, Place }
import ../art/scene { Scene }
import ../art/stroll { Leg }
import ../helpers {
  click_cell, ledger_lines, numbers_in, open_town, origin_of, point_at_cell, press_all, spot_of,
}
import ../rules/ledger { Ledger }
import ../rules/old_town { old_town }
import ../rules/piece { Piece }
import ../rules/samples {
  four_mills, hoist, housed_hoist, lifted_belfries, one, overloaded_hoist, penrose_stair, without,
}

with test_tabs

const on_stage = "#picture > .layers"

// The piece whose middle is nearest to this point of the picture.
fn nearest_piece(pieces: [Piece], x: F64, y: F64) -> Int {
  distances = pieces.map(piece => {
    middle = spot_of(F64(piece.x), F64(piece.y), F64(piece.z) + F64(piece.rise()) / 2.0)
    (middle.0 - x).hypot(middle.1 - y)
  })

  distances.find(distances.min() else panic("there are pieces")) else panic("it's one of them")
}

test "in the page itself, every walker comes after the piece under their feet, for a whole lap" {
  set_time_limit(2m)
  pieces = penrose_stair()
  tab = open_town(pieces)
  var walked_on = Set<Int>()
  for _ in 0..10 {
    var seen = Set<Text>(), walkers = 0
    for turn in 1..=pieces.size + 3 {
      child = css("{on_stage} > :nth-child({turn})")
      if tab.attribute(child, "data-piece") is some(piece) {
        seen.add(piece)
        continue
      }

      (x, y) = origin_of(tab, child)
      expect seen.has("{nearest_piece(pieces, x, y)}")
      walked_on.add(nearest_piece(pieces, x, y))
      walkers += 1
    }

    expect walkers == 3
    wait(500ms)
  }

  expect walked_on.size == pieces.size
}

fn passes_through(leg: Leg, lens: Lens, dot: Dot) -> Bool {
  (from, to) = (lens.project(leg.from), lens.project(leg.to))
  from.distance_to(dot) + dot.distance_to(to) - from.distance_to(to) < 0.2
}

// Reads a picture from the front to the back. Each walker has to be on one of the scene's legs,
// with no part of that leg's pieces in front of them.
fn check_walkers(tab: BrowserTab, picture: Str, scene: Scene) {
  legs = scene.strolls.flat_map(stroll => stroll.legs)
  var in_front = Set<Text>(), walkers = 0
  for turn in reverse 1..=tab.count(css("{picture} > *")) {
    child = css("{picture} > :nth-child({turn})")
    if tab.attribute(child, "data-piece") is some(piece) {
      in_front.add(piece)
    } else if tab.attribute(child, "data-role") is some("pilgrim" | "resident" | "merry") {
      (x, y) = origin_of(tab, child)
      expect legs.any(leg => {
        passes_through(leg, scene.lens, Dot { x, y })
          and not in_front.has("{leg.footing.on}")
          and not in_front.has("{leg.footing.beside}")
      })

      walkers += 1
    }
  }

  expect walkers == scene.strolls.size
}

test "walkers stay in front on towers and bridges, and after pieces are erased and put back" {
  set_time_limit(2m)
  pieces = old_town()
  tab = open_town(pieces)
  for _ in 0..4 {
    check_walkers(tab, on_stage, Scene.of(Ledger.of(pieces)))
    wait(2s)
  }

  // This erases the first piece, so that all the others are renumbered.
  press_all(tab, ". delete")
  check_walkers(tab, on_stage, Scene.of(Ledger.of(pieces[1..])))
  tab.click("Undo")
  check_walkers(tab, on_stage, Scene.of(Ledger.of(pieces)))
}

test "walkers stay in front from aside, where the layers are in another order" {
  set_time_limit(2m)
  pieces = old_town()
  var total = Place {}
  for piece in pieces { total += Place.of(piece.center(:lower)) }
  lens = Lens { turn: 0.38, pivot: total / F64(pieces.size) }
  tab = open_town(pieces)
  tab.click("Step aside")
  for _ in 0..3 {
    wait(2s)
    check_walkers(tab, on_stage, Scene.of(Ledger.of(pieces, viewpoint: :aside), lens: lens))
  }
}

test "walkers are in front in a print's preview" {
  tab = open_town(old_town())
  tab.click("Make a print")
  check_walkers(tab, ".plate > svg > g", Scene.of(Ledger.of(old_town())))
}

// Which of the four mills' wheels the page draws differently a second from now.
fn moving_wheels(tab: BrowserTab) -> List<Int> {
  wheels = [1, 9, 18, 20]
  before = wheels.map(wheel => spokes_of(tab, wheel))
  wait(1s)
  wheels.filter(wheel => not before.has(spokes_of(tab, wheel)))
}

fn spokes_of(tab: BrowserTab, wheel: Int) -> Text {
  tab.attribute(css("[data-piece='{wheel}'] + [data-role=wheel] path:nth-child(3)"), "d")
    else panic("a wheel comes straight after its piece")
}

test "in the page itself, only the powered wheel moves, and only from the front" {
  tab = open_town(four_mills())
  expect tab.texts(css(".ledger dd"))[0] == "1 of 4"
  expect moving_wheels(tab) == [9]
  tab.click("Step aside")
  wait(2s)
  expect moving_wheels(tab).is_empty()
  tab.click("Step back")
  wait(2s)
  expect moving_wheels(tab) == [9]
}

test "a resident is in front of their house while the eraser marks it" {
  tab = open_town([Piece { kind: :house, x: 0, y: 0, z: 0 }])
  tab.click("Erase")
  point_at_cell(tab, 0.0, 0.0, 0.0)
  expect tab.count(css(".doomed")) == 1 and tab.count(css(".doomed ~ .figure")) == 1
}

// The other tests put walkers after a piece's own layer, which only helps if it has no second copy.
test "whatever the tool points at, a deck is painted just once" {
  set_time_limit(2m)
  pieces = penrose_stair()[..2] + [Piece { kind: :house, x: 0, y: -1, z: 0 }]
  tab = open_town(pieces)
  floors = Scene.of(Ledger.of(pieces)).layers
    .flat_map(layer => layer.shapes)
    .filter(it => it.material == :paving)
  for key in "1 2 3 4 5 6 7 8 9 a l e".words() {
    tab.press(key)
    for piece in pieces {
      point_at_cell(tab, F64(piece.x), F64(piece.y), F64(piece.z))
      for floor in floors { expect tab.count(css("#town [d='{floor.path}']")) == 1 }
    }
  }
}

test "the sketch is painted behind every real piece, and isn't shown from aside" {
  tab = open_town([])
  tab.click("Pause")
  tab.click("Requests")
  tab.click("The Mayor’s Knot")
  tab.click("Architect’s sketch")
  expect tab.count(css(".sketch > g")) == 42
  expect tab.count(css(".piece")) == 6 and tab.count(css(".sketch ~ .layers > .piece")) == 6
  tab.click("Step aside")
  wait(1s)
  expect tab.count(css(".sketch")) == 0
}

// The x of each axle and lift whose moving part is drawn differently a little later.
fn moving_machines(tab: BrowserTab, pieces: [Piece]) -> List<Int> {
  machines =
    List.filled_by(pieces.size, index => index).filter(it => pieces[it].kind is :axle | :lift)
  before = machines.map(machine => part_of(tab, machine))
  wait(1750ms)
  machines.filter(machine => not before.has(part_of(tab, machine))).map(it => Int(pieces[it].x))
}

fn part_of(tab: BrowserTab, piece: Int) -> Text {
  tab.attribute(css("[data-piece='{piece}'] + .machine path:nth-child(3)"), "d")
    else panic("its moving part comes straight after a piece")
}

test "in the page itself, axles spin if they have a turning wheel, and a cage moves if it has enough" {
  set_time_limit(2m)
  towns: List<(List<Piece>, List<Int>)> = [
    (hoist(), [1, 2, 3, 4, 5, 6, 7]),
    (without(hoist(), 3, -2, -1) + one(:walkway, 3, -2, -1), [1, 2]),
    (overloaded_hoist(), [1, 2, 3, 4, 5, 6, 8]),
  ]

  (pieces, moving) = each(towns)
  tab = open_town(pieces)
  expect moving_machines(tab, pieces) == moving
  tab.click("Step aside")
  wait(2s)
  expect moving_machines(tab, pieces).is_empty()
}

// The middle of the cage's floor, in a town with one lift.
fn cage_floor(tab: BrowserTab, picture: Str) -> Dot {
  numbers = numbers_in(tab, css("{picture} > [data-role=lift] > :nth-child(3)"), "d")
  Dot { x: numbers[0] + numbers[4], y: numbers[1] + numbers[5] } / 2.0
}

// How many walkers stand on the cage's floor, and come after it.
fn riders(tab: BrowserTab, picture: Str) -> Int {
  floor = cage_floor(tab, picture)
  var count = 0
  for nth in 1..=3 {
    walker = css("{picture} > [data-role=lift] ~ :nth-child({nth} of .figure:not(.machine))")
    if tab.count(walker) == 0 { continue }
    (x, y) = origin_of(tab, walker)
    if floor.distance_to(Dot { x, y }) < 0.2 { count += 1 }
  }

  count
}

test "in the page itself, each resident of the hoist rides in the cage, up and down" {
  set_time_limit(2m)
  tab = open_town(housed_hoist())
  expect tab.texts(css(".ledger dd")) == ["1 of 1", "1 of 1", "0 of 2"]

  // One takes the cage down after 6 seconds, and the other takes it up after 11.
  wait(6500ms)
  var heights = List<F64>()
  for _ in 0..2 {
    for _ in 0..4 {
      expect riders(tab, on_stage) == 1
      heights.push(cage_floor(tab, on_stage).y)
      wait(1s)
    }

    wait(1s)
  }

  expect heights[0] < heights[3] and heights[4] > heights[7]
}

test "the bell-ringers ride in a print's preview, and not once an axle is erased" {
  set_time_limit(2m)
  tab = open_town(lifted_belfries())
  tab.click("Pause")
  expect tab.texts(css(".ledger dd")) == ["1 of 1", "1 of 1", "3 of 3"]
  expect ledger_lines(tab).size == 1 and tab.count(css("[data-role=pilgrim]")) == 0
  tab.click("Make a print")
  expect riders(tab, ".plate .layers") > 0
  tab.click("Cancel")
  tab.click("Erase")
  click_cell(tab, -2.0, 1.0, 0.0)
  expect tab.texts(css(".ledger dd")) == ["1 of 1", "0 of 1", "0 of 3"]
  tab.click("Make a print")
  expect riders(tab, on_stage) == 0 and riders(tab, ".plate .layers") == 0
}
