import ../rules/network { Viewpoint }
import ../rules/old_town { old_town }
import ../rules/request { Request }
import ../rules/samples {
  Move, after_moves, double_hoist, four_mills, honest_stream, housed_hoist, lifted_belfries,
  penrose_stream, without, moved, penrose_stair,
}
import ../rules/town { Shift, Town }
import ./lens { Dot, Place }
import ./palette { Material }

fn scene_of(pieces: [Piece]) -> Scene { Scene.of(Ledger.of(pieces)) }

// Whether this place is on the piece, going by nothing but where the piece is.
fn is_on(piece: Piece, place: Place) -> Bool {
  offset = place - Place.of(piece.center(:lower))
  offset.x.abs() < 0.501
    and offset.y.abs() < 0.501
    and -0.001 < offset.z < F64(piece.rise()) / 3.0 + 0.25
}

test "a walker is on some piece, and is painted after all of it" (moves: List<Move>, tenths: u16) {
  pieces = after_moves(each(old_town(), lifted_belfries()), moves)
  scene = scene_of(pieces)
  for stroll in scene.strolls {
    (leg, place) = stroll.position(F64(tenths) / 10.0)
    later = scene.layers[leg.layer + 1..]
    expect pieces.any(piece => is_on(piece, place) and not later.any(it => it.piece == piece))
  }
}

// The proofs take each leg's footing on trust, so this checks it by where the pieces are.
fn check_footings(ledger: Ledger) {
  for stroll in Scene.of(ledger).strolls {
    for leg in stroll.legs {
      (on, beside) = (ledger.pieces[leg.footing.on], ledger.pieces[leg.footing.beside])
      expect is_on(on, leg.from) and is_on(on, leg.to)

      // Whoever reaches a join has a foot on the piece across it.
      for side in on.sides().filter(it => it.deck != :gearing) {
        end = on.end(side)
        if Place.of(end.point) == leg.from or Place.of(end.point) == leg.to {
          expect beside.sides().any(other => beside.end(other).meets(end))
        }
      }
    }
  }
}

test "every leg of every walk is on the pieces of its footing, in each request's plan" {
  check_footings(Ledger.of(each(Request.all).plan(), viewpoint: each(Viewpoint.all)))
}

test "every leg of every walk is on the pieces of its footing, in generated towns from either side" (
  moves: List<Move>,
  viewpoint: Viewpoint,
) {
  check_footings(
    Ledger.of(after_moves(each(old_town(), lifted_belfries()), moves), viewpoint: viewpoint)
  )
}

test "a walker is always between the ends of their leg" (tenths: u32) {
  for stroll in scene_of(Request.belfries.plan()).strolls {
    (leg, place) = stroll.position(F64(tenths) / 10.0)
    detour = (place - leg.from).length() + (leg.to - place).length() - (leg.to - leg.from).length()
    expect detour < 0.001
  }
}

test "of two walkers on a layer, the nearer is in front, however far out the town is built" {
  offset = each(0, 40, -40, 9000)
  scene = scene_of(moved(old_town(), offset, offset))
  for half_seconds in 0..40 {
    for figures in scene.figures(F64(half_seconds) / 2.0) {
      feet = figures.filter(it => it.role is not none).map(it => it.origin.y)
      for i in 1..feet.size { expect feet[i - 1] < feet[i] + 0.01 }
    }
  }
}

test "no walker ever jumps on the screen" (moves: List<Move>) {
  scene = scene_of(after_moves(each(old_town(), lifted_belfries()), moves))
  for stroll in scene.strolls {
    for i, leg in stroll.legs {
      next = stroll.legs[(i + 1) % stroll.legs.size]
      expect scene.lens.project(leg.to).distance_to(scene.lens.project(next.from)) < 0.001
    }
  }
}

test "pilgrims only climb, and merry residents only descend" {
  scene = scene_of(old_town())
  expect scene.strolls.count(it => it.role == :pilgrim) == 6
  expect scene.strolls.count(it => it.role == :merry) == 4
  for stroll in scene_of(penrose_stair()).strolls {
    expect stroll.legs.all(leg => leg.to.z >= leg.from.z)
    expect (stroll.legs.sum(leg => leg.to.z - leg.from.z) - 1.0).abs() < 0.001
  }

  for stroll in scene.strolls.filter(it => it.role == :merry) {
    expect stroll.legs.all(leg => leg.to.z - leg.from.z < 0.001 or is_at_bridge(leg.to))
  }
}

test "each endless stair has three pilgrims, each house has a resident, and nobody wades" {
  for pieces in [old_town(), four_mills(), lifted_belfries()]
      + Request.all.map(request => request.plan()) {
    ledger = Ledger.of(pieces)
    walks = Scene.of(ledger).strolls
    expect walks.count(it => it.role == :pilgrim) == 3 * ledger.loops(:path).size
    expect walks.count(it => it.role != :pilgrim) == ledger.count(:house)
    expect walks.count(it => it.role == :merry) == ledger.merry_residents()
    for leg in walks.flat_map(it => it.legs) {
      expect pieces[leg.footing.on].kind is :walkway | :stair | :tower | :house | :bridge | :lift
    }
  }
}

test "the figures of a moment are in front of the pieces that they stand on" (
  tenths: u16,
  viewpoint: Viewpoint,
) {
  seconds = F64(tenths) / 10.0
  pieces = old_town()
  scene = Scene.of(Ledger.of(pieces, viewpoint: viewpoint))
  places = scene.strolls.map(stroll => stroll.position(seconds).1)
  for i, figures in scene.figures(seconds) {
    uncovered = pieces.filter(piece => not scene.layers[i + 1..].any(it => it.piece == piece))
    for figure in figures.filter(it => it.role is not none) {
      expect places.any(place => {
        scene.lens.project(place) == figure.origin and uncovered.any(piece => is_on(piece, place))
      })
    }
  }
}

fn is_at_bridge(place: Place) -> Bool {
  old_town().any(it => it.kind == :bridge and is_on(it, place))
}

test "a wheel moves only if its loop powers it" {
  (powered, idle) = (scene_of(penrose_stream()), scene_of(honest_stream()))
  expect powered.figures(0.0) != powered.figures(0.1)
  expect idle.figures(0.0) == idle.figures(0.1)
}

// The positions of the pieces whose moving parts aren't drawn the same a little later.
fn moving_machines(scene: Scene) -> List<Int> {
  (before, after) = (scene.figures(1.0), scene.figures(1.1))
  var moving = List<Int>()
  for i, layer in scene.layers {
    if before[i].filter(it => it.role is none) != after[i].filter(it => it.role is none) {
      moving.push(layer.stop.piece)
    }
  }

  moving.sorted()
}

test "a powered wheel doesn't set the idle ones going, and from aside they're all still" {
  expect moving_machines(scene_of(four_mills())) == [9]
  expect moving_machines(Scene.of(Ledger.of(four_mills(), viewpoint: :aside))).is_empty()
}

test "the wheels, axles and lifts that move are those that the ledger counts" (moves: List<Move>) {
  ledger = Ledger.of(after_moves(each(four_mills(), double_hoist()), moves))
  counted = ledger.survey.turning + ledger.power.spinning + ledger.power.running
  expect moving_machines(Scene.of(ledger)) == counted.sorted()
}

// The positions of the pieces that are drawn with any of this material.
fn pieces_with(pieces: [Piece], material: Material) -> List<Int> {
  layers = scene_of(pieces).layers.filter(it => it.shapes.any(shape => shape.material == material))
  Set.of(layers.map(layer => layer.stop.piece)).keys().sorted()
}

test "the carpet and the running water are on the loop, and not on a branch" {
  whole_loop = List.filled_by(10, index => index)
  expect pieces_with(penrose_stair() + [Piece { kind: :walkway, x: -1, y: 0, z: 0 }], :carpet)
    == whole_loop
  expect pieces_with(penrose_stream() + [Piece { kind: :channel, x: 0, y: 1, z: 0 }], :water)
    == whole_loop
  expect pieces_with(four_mills(), :water) == whole_loop.map(index => index + honest_stream().size)
  expect pieces_with(penrose_stair()[1..], :carpet).is_empty()
  expect pieces_with(honest_stream(), :water).is_empty()
}

test "windows are lit only while a wheel turns" {
  cottage = Piece { kind: :house, x: 20, y: 0, z: 0 }
  expect pieces_with(penrose_stream() + [cottage], :lamplight) == [10]
  expect pieces_with(honest_stream() + [cottage], :lamplight).is_empty()
}

test "the current runs downstream" {
  // The sample's last channel carries its water toward the right of the screen.
  layer = scene_of(penrose_stream()).layers.first_where(it => it.stop.piece == 9)
    else panic("it has a layer")
  currents = layer.shapes.filter(shape => shape.style == :current)
  expect currents.size == 6
  for current in currents {
    [from_x, _, to_x, _] = current.path[1..].replace("L", " ")
        .words()
        .list()
        .filter_map(it => it.to_float())
      else panic("a line")
    expect from_x < to_x
  }
}

// The middle of the floor of a cage, as it's drawn.
fn floor_of(cage: Figure) -> Dot {
  floor = cage.shapes.first_where(it => it.material == :ochre) else panic("a cage has a floor")
  (floor.corners[0] + floor.corners[2]) / 2.0
}

// Checks that whoever is between a lift's two landings stands on its cage's floor, and is painted
// after it. Returns how many there are.
fn check_riders(ledger: Ledger, scene: Scene, seconds: F64) -> Int {
  figures = scene.figures(seconds)
  var riders = 0
  for stroll in scene.strolls {
    (leg, place) = stroll.position(seconds)
    lift = ledger.pieces[leg.footing.on]
    is_aloft = F64(lift.z) + 0.01 < 3.0 * place.z < F64(lift.z + lift.rise()) - 0.01
    if lift.kind != :lift or not is_aloft { continue }
    expect ledger.power.running.has(leg.footing.on) and stroll.role != :pilgrim
    foot = scene.layers.find_where(it => it.stop == Stop { piece: leg.footing.on, deck: :lower })
      else panic("it has a layer")
    from_the_cage = figures[foot..].flat_map(it => it)
    floor = floor_of(from_the_cage[0])
    expect from_the_cage[1..].any(
      it => it.role == stroll.role and it.origin.distance_to(floor) < 0.01
    )
    riders += 1
  }

  riders
}

test "a rider is on the cage's floor and in front of it, all through the ride, even days later" {
  ledger = Ledger.of(each(lifted_belfries(), housed_hoist()))
  (scene, start) = (Scene.of(ledger), each(0.0, 400_000.0))
  expect List.filled_by(240, i => check_riders(ledger, scene, start + F64(i) / 4.0)).sum() > 30
}

test "a rider is on the cage's floor and in front of it, in generated towns" (
  moves: List<Move>,
  tenths: u32,
) {
  ledger = Ledger.of(after_moves(each(lifted_belfries(), housed_hoist()), moves))
  scene = Scene.of(ledger)
  for i in 0..5 {
    _ = check_riders(ledger, scene, F64(tenths) / 10.0 + 3.0 * F64(i))
  }

  for stroll in scene.strolls {
    if stroll.mid_ride() is some(seconds) { expect check_riders(ledger, scene, seconds) > 0 }
  }
}

test "a way round by a lift has no pilgrim or carpet, and a stopped lift has nobody in its cage" {
  expect pieces_with(lifted_belfries(), :carpet).is_empty()
  expect scene_of(lifted_belfries()).strolls.map(it => it.role) == [:merry, :merry, :merry]
  stopped = Ledger.of(without(lifted_belfries(), -2, 1, 0))
  scene = Scene.of(stopped)
  expect scene.strolls.all(it => it.mid_ride() is none)
  for seconds in 0..60 { expect check_riders(stopped, scene, F64(seconds)) == 0 }
}

// Whether these are the same shapes in the same colors, but this much further up the picture.
fn are_lifted(before: [Shape], after: [Shape], up: F64) -> Bool {
  before.size == after.size
    and List.filled_by(before.size, i => (before[i], after[i])).all(((was, now)) => {
      (was.material, was.face, was.style, was.corners.size)
          == (now.material, now.face, now.style, now.corners.size)
        and List
          .filled_by(was.corners.size, i => was.corners[i] - now.corners[i])
          .all(offset => offset.distance_to(Dot { y: up }) < 0.01)
    })
}

// The colors of each house's resident, apart from a merry one's whistling.
fn clothes_in(scene: Scene) -> List<(Int, List<Material>)> {
  scene.strolls.filter(it => it.role != :pilgrim).map(stroll => {
    (stroll.home, walker(stroll, scene.lens, 0.0).0.shapes[..4].map(it => it.material))
  })
}

test "a move changes nothing in a drawing but its height, unless it makes a new join" (
  moves: List<Move>,
  at: u8,
  way: Shift,
  height: i8,
) {
  start = moved(each(old_town(), double_hoist()), 0, 0, z: height)
  var town = Town.of(after_moves(start, moves))
  if town.pieces.is_empty() { return }
  before = Ledger.of(town.pieces)
  town.shift(Int(at) % town.pieces.size, way) catch _ { return }
  after = Ledger.of(town.pieces)
  (was, now) = (Scene.of(before), Scene.of(after))
  expect clothes_in(now) == clothes_in(was)
  if after.survey.network.links.size > before.survey.network.links.size { return }
  for layer in was.layers {
    same = now.layers.first_where(it => it.stop == layer.stop) else panic("it's still drawn")
    expect are_lifted(layer.shapes, same.shapes, 16.0 * F64(same.piece.z - layer.piece.z))
  }
}

test "six houses in a row are never all alike" (x: i8, y: i8, facing: Direction) {
  looks = List.filled_by(6, i => {
    house = Piece { kind: :house, x: x + i * facing.dx, y: y + i * facing.dy, z: 0 }
    scene_of([house]).layers[0].shapes.map(it => it.material)
  })

  expect looks.any(look => look != looks[0])
}
