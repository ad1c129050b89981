// Draws whatever moves: the walkers, the wheels, the axles and the cages.
import math { tau }
import ../rules/grid { Direction }
import ../rules/piece { Piece }
import ./cage { cage, cage_place }
import ./gearing { spin }
import ./lens { Dot, Lens, Place, at, near_side, toward }
import ./palette { Material }
import ./pen { Pen, Shape, oval, sort_key }
import ./stroll { Role, Stroll }

// Its shapes are drawn round `origin`, which is where a walker's feet are.
pub data Figure { role: Role?, origin: Dot = Dot {}, shapes: List<Shape> }

const coats: List<Material> = [:indigo, :copper, :ochre, :leaf, :rose]

// The walker as they are at this time, and the layer to paint them on.
pub fn walker(stroll: Stroll, lens: Lens, seconds: F64) -> (Figure, Int) {
  spec now = stroll.position(seconds)
  claim result.0.role == stroll.role and identical(result.0.origin, lens.project(now.1))
  claim result.1 == now.0.layer

  (leg, place) = stroll.position(seconds)
  heading = if lens.project(leg.to).x < lens.project(leg.from).x { -1.0 } else { 1.0 }
  stride = if leg.from == leg.to or leg.is_ride {
    0.4
  } else {
    (seconds * 9.0 + stroll.head_start * tau).sin()
  }

  foot = Dot { x: stride * 3.4 }
  var shapes: List<Shape> = [
    Shape { path: "M{foot.text()}L0 -7L{(-foot).text()}", material: :shadow, style: :line },
  ]
  shapes += if stroll.role == :pilgrim {
    pilgrim(heading)
  } else {
    resident(coats[stroll.home % coats.size], heading)
  }

  if stroll.role == :merry { shapes += whistling(seconds) }
  (Figure { role: stroll.role, origin: lens.project(place), shapes }, leg.layer)
}

fn pilgrim(heading: F64) -> List<Shape> {
  hood = "M-4.5 -18Q-5 -25 {-heading * 3.0} -29Q5 -25 4.5 -18Q0 -14 -4.5 -18Z"
  [
    Shape { path: "M-6 -4Q0 -1 6 -4L3.5 -19H-3.5Z", material: :plaster },
    Shape { path: hood, material: :plaster },
    Shape {
      path: oval(Dot { x: heading * 1.8, y: -20.5 }, 2.3, 2.6),
      material: :shadow,
      style: :patch,
    },
    Shape { path: "M{heading * 8.0} 0V-24", material: :wood, style: :line },
  ]
}

fn resident(coat: Material, heading: F64) -> List<Shape> {
  [
    Shape { path: "M-5 -6Q0 -3.5 5 -6L3.5 -16Q0 -19 -3.5 -16Z", material: coat },
    Shape { path: oval(Dot { x: heading * 0.6, y: -20.5 }, 3.6, 3.6), material: :skin },
    Shape {
      path: "M-6.5 -22Q0 -20.5 6.5 -22L3 -23.5Q0 -30 -3 -23.5Z",
      material: coat,
      face: :right,
    },
  ]
}

fn whistling(seconds: F64) -> List<Shape> {
  note = Dot { x: 9.0, y: -29.0 + (seconds * 4.0).sin() * 1.5 }
  [
    Shape { path: oval(note, 2.2, 1.7), material: :shadow, style: :patch },
    Shape { path: "M{note.text()}m1.6 0v-7l3 2", material: :shadow, style: :line },
  ]
}

// What moves in a wheel, an axle or a lift, after it has moved for this long. `driven` are the
// sides on which it's joined by drive.
pub fn moving_part(piece: Piece, driven: [Direction], lens: Lens, seconds: F64) -> Figure? {
  claim (result is not none) == (piece.kind is :wheel | :axle | :lift)
  claim if result is some(figure) { figure.role is none }
  claim if result is some(figure) and piece.kind == :wheel {
    identical(figure, wheel(Place.of(piece.center(:lower)), piece.facing, lens, seconds))
  }

  center = Place.of(piece.center(:lower))
  match piece.kind {
    :wheel => wheel(center, piece.facing, lens, seconds)
    :axle => {
      var pen = Pen(lens, center)
      spin(edit pen, driven, seconds)
      Figure { role: none, shapes: pen.shapes }
    }
    :lift => {
      var pen = Pen(lens, cage_place(piece, seconds))
      cage(edit pen)
      Figure { role: none, shapes: pen.shapes }
    }
    else => none
  }
}

const wheel_radius = 0.66
const paddles = 10
const turns_a_second = 0.2

// A wheel over a cascade that climbs toward `facing`, after turning for this long.
pub fn wheel(center: Place, facing: Direction, lens: Lens, seconds: F64) -> Figure {
  claim result.role is none

  var pen = Pen(lens, center + at(0.0, 0.0, wheel_radius + 0.2))
  near = near_side(facing)
  angles = List.filled_by(paddles, i => tau * (F64(i) / F64(paddles) - seconds * turns_a_second))
  trestle(edit pen, facing, -near * 0.42)
  rim(edit pen, facing, -near * 0.22, angles)
  for angle in angles.sorted_by(it => sort_key(nearness(on_wheel(facing, it, 1.0, 0.0)))) {
    corners = [(0.62, -0.22), (1.06, -0.22), (1.06, 0.22), (0.62, 0.22)]
    pen.polygon(corners.map(((out, across)) => on_wheel(facing, angle, out, across)), :ochre, :left)
  }

  rim(edit pen, facing, near * 0.22, angles)
  trestle(edit pen, facing, near * 0.42)
  Figure { role: none, shapes: pen.shapes }
}

fn nearness(place: Place) -> F64 { place.x + place.y + place.z }

// `out` is a fraction of the wheel's radius.
fn on_wheel(facing: Direction, angle: F64, out: F64, across: F64) -> Place {
  toward(facing, angle.cos() * out * wheel_radius, across, angle.sin() * out * wheel_radius)
}

fn rim(edit pen: Pen, facing: Direction, across: F64, angles: [F64]) {
  hub = toward(facing, 0.0, across, 0.0)
  spokes = angles.map(angle => pen.path_through([hub, on_wheel(facing, angle, 0.85, across)]))
  pen.add(Shape { path: spokes.join(""), material: :wood, face: :right, style: :line })

  // The inner circle runs the other way round, which leaves a hole.
  circles = [(0.98, tau), (0.8, -tau)].map(((out, sweep)) => {
    List.filled_by(28, i => on_wheel(facing, sweep * F64(i) / 28.0, out, across))
  })

  pen.add(Shape {
    path: circles.map(circle => pen.path_through(circle) + "Z").join(""),
    material: :wood,
    corners: circles.flat_map(circle => circle + [circle[0]]).map(corner => pen.dot(corner)),
  })
}

fn trestle(edit pen: Pen, facing: Direction, across: F64) {
  corners = [
    (-0.24, -0.62), (-0.14, -0.6), (0.0, -0.16), (0.14, -0.54), (0.24, -0.52), (0.05, 0.06),
    (-0.05, 0.06),
  ]
  pen.line([toward(facing, 0.0, across, 0.0), toward(facing, 0.0, across / 2.0, 0.0)], :shadow)
  pen.polygon(corners.map(((along, z)) => toward(facing, along, across, z)), :wood, :right)
}
