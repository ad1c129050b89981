import ../rules/ledger { Ledger }
import ../rules/piece { Kind, Storeys }
import ../rules/samples { Move, after_moves, penrose_stream, penrose_stair }
import ../rules/tool { Tool }
import ./lens { Dot }
import ./scene { Scene }

fn corners_of(shape: Shape) -> List<Dot> {
  words = shape.path.replace("M", "").replace("L", " ").replace("Z", "").words().list()
  numbers = words.filter_map(word => word.to_float())
  List.filled_by(numbers.size / 2, i => Dot { x: numbers[2 * i], y: numbers[2 * i + 1] })
}

// The middle of each edge of the floors, treads and planks among these shapes.
fn floor_edges(shapes: [Shape]) -> List<Dot> {
  shapes
    .filter(it => it.face == :top and it.material is :paving | :still_water | :ochre)
    .map(corners_of)
    .filter(corners => corners.size == 4)
    .flat_map(corners => List.filled_by(4, i => (corners[i] + corners[(i + 1) % 4]) / 2.0))
}

// How far above its end a floor begins in the picture. A ramp and a footbridge start with a step.
fn first_step(piece: Piece, side: Side) -> F64 {
  if piece.kind.form == :ramp and side.deck == :lower { return 16.0 / 3.0 }
  if piece.kind == :bridge and side.deck == :upper { 7.2 } else { 0.0 }
}

test "every end of a path or of water is drawn at its spot on the screen, in the middle of a floor's edge" (
  x: i8,
  y: i8,
  z: i8,
  facing: Direction,
  storeys: Storeys,
) {
  for kind in Kind.all {
    piece = Piece { kind, x, y, z, facing, storeys }
    edges = floor_edges(Scene.of(Ledger.of([piece])).layers.flat_map(layer => layer.shapes))
    for side in piece.sides().filter(it => it.deck != :gearing) {
      spot = piece.end(side).point.spot()
      expected = Dot {
        x: F64(spot.u - spot.v) * 6.928_203,
        y: F64(spot.u + spot.v) * 4.0 - first_step(piece, side),
      }

      expect edges.any(edge => edge.distance_to(expected) < 0.15)
    }
  }
}

test "a walkway or a channel has a wall at each end that meets nothing, and at no other" (
  moves: List<Move>,
  is_water: Bool,
) {
  pieces = after_moves(if is_water { penrose_stream() } else { penrose_stair() }, moves)
  ends = pieces.flat_map(piece => piece.sides().map(side => piece.end(side)))
  for layer in Scene.of(Ledger.of(pieces)).layers.filter(it => it.piece.kind.form == :landing) {
    // A wall's top is a little above its end and a little inside it. The corner posts are far off.
    wall_tops = layer.shapes.filter(it => it.material == :plaster).map(corners_of)
    for side in layer.piece.sides() {
      end = layer.piece.end(side)
      above = Lens {}.project(Place.of(end.point) + toward(side.facing, -0.06, 0.0, 0.1))
      has_wall = wall_tops.any(top => ((top[0] + top[2]) / 2.0).distance_to(above) < 2.0)
      expect has_wall == not ends.any(other => end.meets(other))
    }
  }
}

test "a drive end that's joined has copper at its spot on the screen, on both sides of the join" (
  x: i8,
  y: i8,
  z: i8,
  facing: Direction,
) {
  for kind in Kind.all {
    piece = Piece { kind, x, y, z, facing }
    for end in piece.drive_sides().map(side => piece.end(side)) {
      neighbor = Tool { kind: :axle }.fitted_to(end) else panic("an axle fits any drive")
      spot = end.point.spot()
      dot = Dot { x: F64(spot.u - spot.v) * 6.928_203, y: F64(spot.u + spot.v) * 4.0 }
      layers = Scene.of(Ledger.of([piece, neighbor])).layers.filter(it => it.stop.deck == :lower)
      for layer in layers {
        copper = layer.shapes.filter(shape => shape.material == :copper)
        expect copper.any(shape => shape.corners.any(corner => corner.distance_to(dot) < 4.5))
      }
    }
  }
}
