import ../rules/grid { Direction }
import ../rules/ledger { Ledger }
import ../rules/old_town { old_town }
import ../rules/piece { Kind, Piece }
import ../rules/samples { Move, after_moves }
import ../rules/sites { loose_ends, sites }
import ../rules/tool { Tool }
import ../rules/town { Town }
import ./pen { Shape }
import ./scene { Scene }

// The corners of a filled shape with straight sides, read back from its path. A wheel's rim has two
// parts, and each is closed by itself.
fn corners_of(shape: Shape) -> List<Dot> {
  if shape.style is :line | :current | :glow { return [] }
  var corners = List<Dot>()
  for part in shape.path[1..].split('M') {
    words = part.replace("L", " ").replace("Z", "").words().list()
    numbers = words.filter_map(word => word.to_float())
    if numbers.size < words.size { return [] }
    dots = List.filled_by(numbers.size / 2, i => Dot { x: numbers[2 * i], y: numbers[2 * i + 1] })
    corners += dots + [dots[0]]
  }

  corners
}

// The sides of a shape sweep a whole turn round a dot that's inside it, and none round any other.
fn winds_round(corners: [Dot], dot: Dot) -> Bool {
  var sweep = 0.0
  for i, corner in corners {
    (a, b) = (corner - dot, corners[(i + 1) % corners.size] - dot)
    sweep += (a.x * b.y - a.y * b.x).atan2(a.x * b.x + a.y * b.y)
  }

  sweep.abs() > 3.0
}

test "the piece under the pointer is the one whose paint shows there" (
  moves: List<Move>,
  across: i8,
  down: i8,
) {
  scene = Scene.of(Ledger.of(after_moves(old_town(), moves)))
  figures = scene.figures(0.0)
  var painted = List<(Int, List<Dot>)>()
  for i, layer in scene.layers {
    shapes = layer.shapes + figures[i].filter(it => it.role is none).flat_map(it => it.shapes)
    painted += shapes.map(shape => (layer.stop.piece, corners_of(shape)))
  }

  for layer in scene.layers {
    dot = middle_of(layer) + Dot { x: F64(across % 40), y: F64(down % 60) }
    nearby = painted.filter(((_, corners)) => corners.any(it => (it.x - dot.x).abs() < 50.0))
    if shown_at(nearby, dot) is some(piece) { expect piece_under(scene.layers, dot) == piece }
  }
}

// A path's numbers are rounded, so this is none on the very edge of a piece.
fn shown_at(painted: [(Int, List<Dot>)], dot: Dot) -> Int? {
  shown = [(-0.2, 0.0), (0.2, 0.0), (0.0, -0.2), (0.0, 0.2)].map(((x, y)) => {
    painted.last_where(((_, corners)) => winds_round(corners, dot + Dot { x, y }))?.0
  })

  if shown.all(piece => piece == shown[0]) { shown[0] } else { none }
}

fn check_dots(town: Town, tool: Tool) {
  ledger = Ledger.of(town.pieces)
  layers = Scene.of(ledger).layers
  loose = loose_ends(town.pieces, ledger.survey.network)
  offered = sites(town, loose, tool)
  for site in offered {
    middle = marker(site.from else panic("a dot is on an end"))
    for (x, y) in [(0.0, 0.0), (-4.9, 0.0), (4.9, 0.0), (0.0, -2.9), (0.0, 2.9)] {
      expect site_under(layers, offered, loose, middle + Dot { x, y }) is not none
    }

    chosen = site_under(layers, offered, loose, middle) else panic("that was one of them")
    expect chosen.piece == site.piece
      or meeting_ends(chosen.piece, loose).size > meeting_ends(site.piece, loose).size
  }
}

test "all of a white dot builds, wherever a neighbor stands" (
  kind: Kind,
  facing: Direction,
  neighbor: Kind,
  tool: Tool,
) {
  // Three flights up is the same on the screen as a cell back each way, so these are all the
  // heights.
  for place in 0..5 * 5 * 3 {
    other = Piece { kind: neighbor, x: place % 5 - 2, y: place / 5 % 5 - 2, z: place / 25 }
    town = Town.of([Piece { kind, x: 0, y: 0, z: 0, facing }, other]) catch _ { continue }
    check_dots(town, tool)
  }
}

test "all of a white dot builds, in a generated town" (moves: List<Move>, tool: Tool) {
  check_dots(Town.of(after_moves(old_town(), moves)), tool)
}
