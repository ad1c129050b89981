// Towers, waterfalls and lifts. Each is drawn in two layers, one for its foot and one for its top.
import ../rules/grid { Direction }
import ../rules/piece { Side }
import ./cage { cage_corner, cage_half }
import ./fittings { Fittings }
import ./gearing { coupling }
import ./lens { Dot, Place, at, faces_the_eye }
import ./masonry { arcade, arches, landing, parapets, surface }
import ./ornaments { pyramid, window }
import ./palette { Material }
import ./pen { Block, Pen, Shape, Wall, block, oval }

// This is where a tower's ladder is, along its left wall.
pub const ladder_along = 0.36

// The upper layer has this many storeys, which is as far down as a neighbor's arcade hangs.
const upper_storeys = 2

pub fn tower_foot(edit pen: Pen, storeys: Int, fittings: Fittings) {
  arcade(edit pen, :brick)
  landing(edit pen, :path, :lower, fittings)
  arches(edit pen, 0.0, 1.0, :brick, hangs: false)
  for storey in 1..storeys - upper_storeys { room(edit pen, F64(storey), fittings.is_lit) }
  ladder(edit pen, 0.0, F64(storeys - upper_storeys))
}

pub fn tower_top(edit pen: Pen, fittings: Fittings) {
  for storey in -upper_storeys..0 { room(edit pen, F64(storey), fittings.is_lit) }
  landing(edit pen, :path, :upper, fittings)
  ladder(edit pen, F64(-upper_storeys), 0.1)
  pavilion(edit pen, :tile)
}

fn room(edit pen: Pen, floor: F64, is_lit: Bool) {
  pen.box(block(at(-0.5, -0.5, floor), at(0.5, 0.5, floor + 1.0), :brick), has_top: false)
  window(edit pen, :left, at(0.5, -0.12, floor + 0.28), 0.11, is_lit)
  for along in [-0.18, 0.18] {
    window(edit pen, :right, at(0.5, along, floor + 0.28), 0.09, is_lit)
  }
}

fn ladder(edit pen: Pen, bottom: F64, top: F64) {
  (back, front) = (ladder_along - 0.09, ladder_along + 0.09)
  var strokes =
    [back, front].map(along => pen.path_through([at(along, 0.5, bottom), at(along, 0.5, top)]))
  var z = bottom + 0.06
  while z < top {
    strokes.push(pen.path_through([at(back, 0.5, z), at(front, 0.5, z)]))
    z += 0.125
  }

  pen.add(Shape { path: strokes.join(""), material: :wood, face: :inside, style: :line })
}

// A roof on posts. There's none at the front corner, where it would cut through whoever is inside.
fn pavilion(edit pen: Pen, roof: Material) {
  eaves = 1.05
  for (x, y) in [(-0.455, -0.455), (-0.455, 0.455), (0.455, -0.455)] {
    pen.box(block(at(x - 0.035, y - 0.035, 0.1), at(x + 0.035, y + 0.035, eaves), :plaster))
  }

  pen.box(block(at(-0.5, -0.5, eaves), at(0.5, 0.5, eaves + 0.08), :plaster))
  apex = at(0.0, 0.0, eaves + 1.05)
  pyramid(edit pen, at(0.0, 0.0, eaves + 0.08), 0.55, apex.z, roof)
  pen.line([apex, apex + at(0.0, 0.0, 0.42)], :shadow)
  flag = [at(0.0, 0.0, 0.42), at(0.2, -0.2, 0.33), at(0.0, 0.0, 0.24)]
  pen.polygon(flag.map(corner => apex + corner), :ochre, :top)
}

pub fn waterfall_foot(edit pen: Pen, storeys: Int, fittings: Fittings) {
  arcade(edit pen, :slate)
  landing(edit pen, :water, :lower, fittings)
  open_shaft(edit pen, 0.0, F64(storeys - upper_storeys), fittings.has_fall)
  if not fittings.has_fall { return }
  for (x, y) in [(-0.2, 0.2), (0.2, -0.2), (0.02, 0.24), (0.24, 0.02), (0.2, 0.2)] {
    pen.add(Shape { path: oval(pen.dot(at(x, y, 0.02)), 6.5, 4.5), material: :foam, style: :patch })
  }
}

pub fn waterfall_top(edit pen: Pen, fittings: Fittings) {
  open_shaft(edit pen, F64(-upper_storeys), -0.5, fittings.has_fall)
  arcade(edit pen, :slate)
  landing(edit pen, :water, :upper, fittings)
  pavilion(edit pen, :copper)
}

// Two columns, and the water that falls between them.
fn open_shaft(edit pen: Pen, bottom: F64, top: F64, is_running: Bool) {
  for (x, y) in [(-0.4, 0.4), (0.4, -0.4)] {
    pen.box(block(at(x - 0.1, y - 0.1, bottom), at(x + 0.1, y + 0.1, top), :slate), has_top: false)
  }

  if not is_running { return }
  for wall in Wall.all {
    corners = [(-0.2, bottom), (0.2, bottom), (0.2, top + 0.02), (-0.2, top + 0.02)]
    sheet = corners.map(((along, z)) => wall.place(0.2, along, z))
    pen.polygon(sheet, :water, if wall == :left { :top } else { :left }, style: :patch)
    for (along, lag) in [(-0.12, 0.0), (0.0, 0.1), (0.12, 0.17)] {
      pen.line(
        [wall.place(0.2, along, top - lag), wall.place(0.2, along, bottom)],
        :foam,
        style: :current,
      )
    }
  }
}

pub fn lift_foot(edit pen: Pen, storeys: Int, fittings: Fittings) {
  walled = Direction.all.filter(facing => not fittings.joined.has(Side { deck: :lower, facing }))
  arcade(edit pen, :stone)
  for facing in walled.filter(it => not faces_the_eye(it)) { coupling(edit pen, facing) }
  landing(edit pen, :path, :lower, fittings)
  trusses(edit pen, 0, storeys - upper_storeys)
  for facing in walled.filter(faces_the_eye) { coupling(edit pen, facing) }
}

pub fn lift_top(edit pen: Pen, fittings: Fittings) {
  trusses(edit pen, -upper_storeys, 0)
  pen.box(block(at(-0.5, -0.5, -0.14), at(0.5, 0.5, 0.0), :wood), has_top: false)
  surface(edit pen, :path, :upper, fittings)
  hatch = at(cage_half, cage_half, 0.0)
  pen.floor(cage_corner - hatch, cage_corner + hatch, :shadow)
  pen.boxes(parapets(:path, :upper, fittings))
  pen.line([cage_corner, cage_corner + at(0.0, 0.0, 1.05)], :shadow)
  pavilion(edit pen, :indigo)
}

// A timber frame between these storeys, with the cage's rope. It's open at the front.
fn trusses(edit pen: Pen, bottom: Int, top: Int) {
  var braces = List<Text>()
  for wall in Wall.all {
    for storey in bottom..top {
      // The lowest storey has none, so that a path can come in.
      if storey == 0 { continue }
      corners = [(-0.45, 1.0), (0.45, 0.0), (-0.45, 0.0), (0.45, 1.0)]
      braces.push(
        pen.path_through(corners.map(((along, z)) => wall.place(-0.45, along, F64(storey) + z)))
      )
    }
  }

  pen.add(Shape { path: braces.join(""), material: :wood, face: :left, style: :line })
  (low, high) = (F64(bottom), F64(top))
  for (x, y) in [(-0.44, -0.44), (-0.44, 0.44), (0.44, -0.44)] {
    pen.box(block(at(x - 0.06, y - 0.06, low), at(x + 0.06, y + 0.06, high), :wood), has_top: false)
  }

  pen.line([cage_corner + at(0.0, 0.0, low), cage_corner + at(0.0, 0.0, high)], :shadow)
}
