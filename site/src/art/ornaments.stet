// Windows, roofs, trees and lamps.
import ../rules/piece { Piece }
import ./lens { Dot, Place, at }
import ./palette { Material }
import ./pen { Pen, Shape, Wall, block, oval }

// Chooses among `count` looks, by the piece's cell alone, since a move changes its height.
pub fn variety(piece: Piece, count: Int) -> Int { scramble(piece.x, piece.y) % count }

// A hash of a cell, from 0 to 100. Its numbers mean nothing, but other ones would redecorate every
// saved town and print. A weighted sum alone would repeat its looks in stripes, so the sum is
// wrapped round one prime, and then stretched and wrapped round another.
fn scramble(x: Int, y: Int) -> Int {
  wrapped = (438 * x + 906 * y).floor_mod(1009)
  wrapped * 37 % 101
}

// An arched opening. The place of its sill is given as (out, along, height).
pub fn opening(
  edit pen: Pen,
  wall: Wall,
  sill: Place,
  radius: F64,
  height: F64,
  material: Material,
) {
  (out, along) = (sill.x, sill.y)
  foot = [wall.place(out, along + radius, sill.z), wall.place(out, along - radius, sill.z)]
  pen.polygon(foot + wall.arch(out, along, sill.z + height - radius, radius), material, wall.face)
}

pub fn window(edit pen: Pen, wall: Wall, sill: Place, radius: F64, is_lit: Bool) {
  opening(edit pen, wall, sill, radius, radius * 4.0, if is_lit { :lamplight } else { :shadow })
}

// A square roof that reaches `half` each way from its middle, and comes to a point.
pub fn pyramid(edit pen: Pen, middle: Place, half: F64, apex_height: F64, material: Material) {
  apex = Place { ..middle, z: apex_height }
  for wall in Wall.all {
    eaves = [middle + wall.place(half, -half, 0.0), middle + wall.place(half, half, 0.0)]
    pen.polygon(eaves + [apex], material, if wall == :left { :top } else { :right })
  }
}

pub fn cypress(edit pen: Pen, foot: Place) {
  pen.box(block(foot - at(0.08, 0.08, 0.0), foot + at(0.08, 0.08, 0.2), :tile))
  base = pen.dot(foot + at(0.0, 0.0, 0.2))
  pen.add(Shape { path: "M{base.text()}c-13 -2 -8 -24 0 -38c8 14 13 36 0 38Z", material: :leaf })
  pen.add(Shape {
    path: "M{base.text()}c4 -8 3 -26 0 -38c8 14 13 36 0 38Z",
    material: :leaf,
    face: :right,
    style: :patch,
  })
}

pub fn lamp(edit pen: Pen, foot: Place, is_lit: Bool) {
  light = foot + at(0.0, 0.0, 0.68)
  if is_lit {
    halo = oval(pen.dot(light + at(0.0, 0.0, 0.06)), 13.0, 13.0)
    pen.add(Shape { path: halo, material: :lamplight, style: :glow })
  }

  pen.line([foot + at(0.0, 0.0, 0.1), light], :shadow)
  pen.box(
    block(
      light - at(0.045, 0.045, 0.0),
      light + at(0.045, 0.045, 0.13),
      if is_lit { :lamplight } else { :slate },
    )
  )
  pyramid(edit pen, light + at(0.0, 0.0, 0.13), 0.07, light.z + 0.28, :shadow)
}
