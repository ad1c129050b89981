// Axles, and the couplings by which other pieces take drive or give it.
import math { pi, tau }
import ../rules/grid { Direction }
import ./lens { Place, at, faces_the_eye, near_side, toward }
import ./pen { Pen, Shape, Wall, block }

const rod_radius = 0.09
const bearing = 0.14

// An axle has a rod to each end that's joined, and only a stub toward each of the others.
pub fn axle(edit pen: Pen, joined: [Direction]) {
  pier(edit pen)
  for facing in Direction.all.filter(it => not faces_the_eye(it)) {
    rod(edit pen, facing.opposite(), -reach(joined, facing), -bearing)
  }

  pen.box(block(at(-bearing, -bearing, -0.16), at(bearing, bearing, 0.16), :wood))
  for facing in Direction.all.filter(faces_the_eye) {
    rod(edit pen, facing, bearing, reach(joined, facing))
  }
}

fn reach(joined: [Direction], facing: Direction) -> F64 {
  if joined.has(facing) { 0.5 } else { 0.24 }
}

// It's too slim to be taken for a path, and hangs as low as an arcade does.
fn pier(edit pen: Pen) {
  for wall in Wall.all {
    top = [wall.place(0.15, -0.15, -0.28), wall.place(0.15, 0.15, -0.28)]
    foot = [wall.place(0.15, 0.15, -0.75), at(0.0, 0.0, -1.1), wall.place(0.15, -0.15, -0.75)]
    pen.polygon(top[..] + foot, :stone, wall.face)
  }

  pen.box(block(at(-0.23, -0.23, -0.28), at(0.23, 0.23, -0.16), :stone))
}

const teeth = 8
const turns_a_second = 0.2

// The parts of an axle that move: a stripe along each rod, and the cog on top.
pub fn spin(edit pen: Pen, joined: [Direction], seconds: F64) {
  turned = tau * seconds * turns_a_second

  // As one stripe goes out of sight, the one opposite comes round.
  angle = (2.0 * turned) % pi - pi / 2.0
  stripes = joined.map(facing => {
    (line, from, to) = if faces_the_eye(facing) {
      (facing, bearing, 0.5)
    } else {
      (facing.opposite(), -0.5, -0.28)
    }

    pen.path_through([from, to].map(along => round(line, along, 0.8 * rod_radius, angle)))
  })

  pen.add(Shape { path: stripes.join(""), material: :plaster, style: :line })
  outline = List.filled_by(4 * teeth, i => {
    (radius, heading) =
      (if i % 4 < 2 { 0.27 } else { 0.19 }, turned + tau * F64(i) / F64(4 * teeth))
    at(radius * heading.cos(), radius * heading.sin(), 0.17)
  })

  pen.polygon(outline, :ochre, :right)
  pen.polygon(outline.map(corner => corner + at(0.0, 0.0, 0.05)), :ochre, :top)
  spoke = at(0.13 * turned.cos(), 0.13 * turned.sin(), 0.0)
  pen.line([at(0.0, 0.0, 0.22) - spoke, at(0.0, 0.0, 0.22) + spoke], :wood)
}

// A place on a circle that's this far along a level line. An angle of zero is toward the eye.
fn round(facing: Direction, along: F64, radius: F64, angle: F64) -> Place {
  slope = angle + pi / 4.0
  toward(facing, along, near_side(facing) * radius * slope.cos(), radius * slope.sin())
}

// `facing` leads toward the eye, and so does going from `from` to `to`.
fn rod(edit pen: Pen, facing: Direction, from: F64, to: F64) {
  angles = List.filled_by(7, i => pi * (F64(i) / 6.0 - 0.5))
  far = angles.map(angle => round(facing, from, rod_radius, angle))
  near = angles.reversed().map(angle => round(facing, to, rod_radius, angle))
  pen.polygon(far + near, :copper, :left)
  disc(edit pen, facing, to, rod_radius)
}

fn disc(edit pen: Pen, facing: Direction, along: F64, radius: F64) {
  rim = List.filled_by(12, i => round(facing, along, radius, tau * F64(i) / 12.0))
  pen.polygon(rim, :copper, :right)
}

// It's on the piece's wall, where a rod would meet it.
pub fn coupling(edit pen: Pen, facing: Direction) {
  disc(edit pen, facing, 0.5, 0.15)
  disc(edit pen, facing, 0.5, 0.05)
}
