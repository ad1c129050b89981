// Draws each kind of piece.
import ../rules/grid { Direction }
import ../rules/piece { Deck, Piece, Side }
import ./cage { ride_seconds, wait_seconds }
import ./figures { moving_part }
import ./fittings { Fittings }
import ./gearing { axle, coupling }
import ./lens { Lens, Place, at, faces_the_eye, toward }
import ./masonry { arcade, carpet, landing, parapets, steps, stone_for, surface }
import ./ornaments { cypress, lamp, opening, pyramid, variety, window }
import ./palette { Material }
import ./pen { Block, Pen, Shape, Wall, block }
import ./towers

pub const bridge_height = 0.24

// One layer of a piece. Only a shaft has an upper one.
pub fn draw_layer(piece: Piece, deck: Deck, fittings: Fittings, lens: Lens) -> List<Shape> {
  var pen = Pen(lens, Place.of(piece.center(deck)))
  if piece.kind.form is not :shaft | :hub { arcade(edit pen, stone_for(piece.medium(:lower))) }
  match piece.kind {
    :walkway => walkway(edit pen, piece, fittings)
    :channel => landing(edit pen, :water, :lower, fittings)
    :stair | :cascade => steps(edit pen, piece.kind.medium, piece.facing, fittings.has_fall)
    :wheel => wheel_race(edit pen, piece, fittings)
    :axle => axle(edit pen, fittings.driven_sides())
    :house => house(edit pen, piece, fittings)
    :bridge => bridge(edit pen, piece.facing, fittings)
    :tower if deck == :lower => towers.tower_foot(edit pen, piece.storeys, fittings)
    :tower => towers.tower_top(edit pen, fittings)
    :waterfall if deck == :lower => towers.waterfall_foot(edit pen, piece.storeys, fittings)
    :waterfall => towers.waterfall_top(edit pen, fittings)
    :lift if deck == :lower => towers.lift_foot(edit pen, piece.storeys, fittings)
    :lift => towers.lift_top(edit pen, fittings)
  }

  pen.shapes
}

// A whole piece by itself, as it's shown before it's built.
pub fn draw_alone(piece: Piece, is_running: Bool = false) -> List<Shape> {
  flows = if is_running {
    piece.sides().filter(side => piece.medium(side.deck) == :water and side.facing.dx == 0)
  } else {
    []
  }

  fittings = Fittings {
    joined: match piece.kind.form {
      :landing => piece.sides().filter(side => side.facing.dx == 0)
      :hub => piece.sides()
      else => []
    },
    inflows: flows,
    has_fall: is_running and piece.kind.medium == :water,
  }

  var shapes = draw_layer(piece, :lower, fittings, Lens {})
  if piece.kind.form == :shaft { shapes += draw_layer(piece, :upper, fittings, Lens {}) }

  // Only the top of a lift shows on its button, so that's where a running one has its cage.
  seconds = if is_running { wait_seconds + 0.75 * ride_seconds } else { 0.0 }
  if moving_part(piece, fittings.driven_sides(), Lens {}, seconds) is some(part) {
    shapes += part.shapes
  }

  shapes
}

// Some walkways have a lamp or a tree in their back corner, unless that's between two ways out.
fn walkway(edit pen: Pen, piece: Piece, fittings: Fittings) {
  landing(edit pen, :path, :lower, fittings)
  if fittings.joined.count(side => side.facing is :north_east | :north_west) == 2 { return }
  match variety(piece, 4) {
    0 => lamp(edit pen, at(-0.455, -0.455, 0.0), fittings.is_lit)
    1 => cypress(edit pen, at(-0.4, -0.4, 0.0))
    else => {}
  }
}

// The cascade that a wheel stands over, with a coupling on each bank.
fn wheel_race(edit pen: Pen, piece: Piece, fittings: Fittings) {
  banks = piece.drive_sides().map(side => side.facing)
  for facing in banks.filter(it => not faces_the_eye(it)) { coupling(edit pen, facing) }
  steps(edit pen, :water, piece.facing, fittings.has_fall)
  for facing in banks.filter(faces_the_eye) { coupling(edit pen, facing) }
}

// The cottage stands at the back of its deck, which leaves a way round the front.
fn house(edit pen: Pen, piece: Piece, fittings: Fittings) {
  looks: List<(Material, Material)> = [(:plaster, :tile), (:ochre, :copper), (:rose, :indigo)]
  (walls, roof) = looks[variety(piece, 3)]
  eaves = if variety(piece, 2) == 0 { 1.05 } else { 1.3 }
  (front, middle) = (0.2, -0.15)
  walls_in_front = parapets(:path, :lower, fittings)
    .filter(wall => wall.from.x + wall.from.y > 0.5 or wall.to.x + wall.to.y > 0.5)

  surface(edit pen, :path, :lower, Fittings {})
  pen.box(block(at(-0.5, -0.5, 0.0), at(front, front, eaves), walls))
  for wall in Wall.all {
    opening(edit pen, wall, at(front, middle, 0.0), 0.13, 0.52, :wood)
    for along in [middle - 0.15, middle + 0.15] {
      window(edit pen, wall, at(front, along, eaves - 0.42), 0.065, fittings.is_lit)
    }
  }

  pyramid(edit pen, at(middle, middle, eaves), 0.42, eaves + 0.75, roof)
  pen.box(block(at(0.02, -0.36, eaves + 0.2), at(0.14, -0.24, eaves + 0.62), :brick))
  pen.boxes(walls_in_front)
}

// A wooden footbridge rests on the walls of a channel.
fn bridge(edit pen: Pen, facing: Direction, fittings: Fittings) {
  landing(edit pen, :water, :lower, fittings)
  away = if facing.dx == 0 { Direction.north_east } else { Direction.north_west }
  for (from, to, z) in [(0.33, 0.5, 0.15), (-0.33, 0.33, bridge_height), (-0.5, -0.33, 0.15)] {
    pen.box(Block {
      from: toward(away, from, -0.26, z - 0.08),
      to: toward(away, to, 0.26, z),
      sides: :wood,
      top: :ochre,
    })

    if not fittings.busy_sides(:upper).is_empty() { carpet(edit pen, away, from, to, z) }
  }

  for across in [-0.24, 0.24] {
    rail = [(-0.3, 0.0), (-0.3, 0.2), (0.0, 0.24), (0.0, 0.0), (0.0, 0.24), (0.3, 0.2), (0.3, 0.0)]
    pen.line(rail.map(((along, z)) => toward(away, along, across, bridge_height + z)), :wood)
  }
}
