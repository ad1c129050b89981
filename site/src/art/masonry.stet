// The arches, decks and steps that most pieces are made of. Each is drawn round a deck's center.
import ../rules/grid { Direction, Medium }
import ../rules/piece { Deck, Side }
import ./fittings { Fittings }
import ./lens { Place, at, faces_the_eye, toward }
import ./palette { Material }
import ./pen { Block, Pen, Wall, back_to_front, block }

const arch_radius = 0.3
const steps_in_flight = 3
pub const flight_height: F64 = 1.0 / 3.0

pub fn stone_for(medium: Medium) -> Material {
  if medium == :path { :stone } else { :slate }
}

// Two walls with an arch in each, between two heights. Its piers end in points if it hangs.
pub fn arches(edit pen: Pen, bottom: F64, top: F64, material: Material, hangs: Bool) {
  spring = max(top - 0.58, bottom)
  tip = if hangs { bottom - 0.24 } else { bottom }
  for wall in Wall.all {
    outer = [wall.place(0.5, -arch_radius, bottom)] + wall.arch(0.5, 0.0, spring, arch_radius)[..8]
    inner = outer.map(place => place - wall.place(0.2, 0.0, 0.0)).reversed()
    pen.polygon(outer + inner, material, if wall == :left { :inside } else { :right })
  }

  for wall in Wall.all {
    back = [
      wall.place(0.5, -0.5, top),
      wall.place(0.5, -0.5, tip),
      wall.place(0.5, -arch_radius, bottom),
    ]
    front = [
      wall.place(0.5, arch_radius, bottom),
      wall.place(0.5, 0.5, tip),
      wall.place(0.5, 0.5, top),
    ]
    pen.polygon(back + wall.arch(0.5, 0.0, spring, arch_radius) + front, material, wall.face)
  }
}

// The arcade that every deck rests on.
pub fn arcade(edit pen: Pen, material: Material) {
  arches(edit pen, -0.86, 0.0, material, hangs: true)
}

// A level deck, with a wall on each side that isn't joined to anything.
pub fn landing(edit pen: Pen, medium: Medium, deck: Deck, fittings: Fittings) {
  surface(edit pen, medium, deck, fittings)
  pen.boxes(parapets(medium, deck, fittings))
}

// An endless loop shows as a carpet on a path, and as a current in a channel.
pub fn surface(edit pen: Pen, medium: Medium, deck: Deck, fittings: Fittings) {
  busy = fittings.busy_sides(deck)
  pen.floor(at(-0.5, -0.5, 0.0), at(0.5, 0.5, 0.0), floor_of(medium, not busy.is_empty()))
  for side in busy {
    if medium == :path {
      carpet(edit pen, side.facing, -carpet_width, 0.5, 0.0)
    } else {
      ripples(edit pen, side.facing, fittings.inflows.has(side))
    }
  }
}

fn ripples(edit pen: Pen, facing: Direction, is_inflow: Bool) {
  for (across, inner_end) in [(-0.15, 0.15), (0.02, 0.0), (0.17, 0.24)] {
    ends = [toward(facing, 0.5, across, 0.0), toward(facing, inner_end, across, 0.0)]
    pen.line(if is_inflow { ends } else { ends.reversed() }, :foam, style: :current)
  }
}

fn floor_of(medium: Medium, is_busy: Bool) -> Material {
  if medium == :path { :paving } else if is_busy { :water } else { :still_water }
}

const carpet_width = 0.15

pub fn carpet(edit pen: Pen, facing: Direction, from: F64, to: F64, z: F64) {
  pen.floor(
    toward(facing, from, -carpet_width, z),
    toward(facing, to, carpet_width, z),
    :carpet,
    style: :patch,
  )
}

// How far from the center a deck's walls begin.
fn inner_edge(medium: Medium) -> F64 {
  if medium == :path { 0.41 } else { 0.33 }
}

const wall_height = 0.1

pub fn parapets(medium: Medium, deck: Deck, fittings: Fittings) -> List<Block> {
  (inner, material) = (inner_edge(medium), stone_for(medium))
  var walls = List<Block>()
  for facing in Direction.all {
    walls.push(
      block(toward(facing, inner, inner, 0.0), toward(facing, 0.5, 0.5, wall_height), material)
    )
    if not fittings.joined.has(Side { deck, facing }) {
      walls.push(
        block(toward(facing, inner, -inner, 0.0), toward(facing, 0.5, inner, wall_height), material)
      )
    }
  }

  walls.map(wall => Block { ..wall, top: :plaster })
}

// A flight of steps that climbs toward `facing`, for walkers or for water.
pub fn steps(edit pen: Pen, medium: Medium, facing: Direction, is_busy: Bool) {
  climbs_away = not faces_the_eye(facing)
  for i in 0..steps_in_flight {
    step(edit pen, medium, facing, if climbs_away { steps_in_flight - 1 - i } else { i }, is_busy)
  }
}

fn step(edit pen: Pen, medium: Medium, facing: Direction, number: Int, is_busy: Bool) {
  (depth, rise) = (1.0 / F64(steps_in_flight), flight_height / F64(steps_in_flight))
  near = -0.5 + depth * F64(number)
  (far, z) = (near + depth, rise * F64(number + 1))
  (stone, floor) = (stone_for(medium), floor_of(medium, is_busy))
  if medium == :path {
    pen.box(Block {
      from: toward(facing, near, -0.5, 0.0),
      to: toward(facing, far, 0.5, z),
      sides: stone,
      top: floor,
    })

    if faces_the_eye(facing) { tread_shadow(edit pen, facing, far, z) }
    if is_busy { stair_carpet(edit pen, facing, near, far, z, rise) }
    return
  }

  inner = inner_edge(medium)
  banks = [-1.0, 1.0].map(side => Block {
    from: toward(facing, near, side * inner, 0.0),
    to: toward(facing, far, side * 0.5, z + wall_height),
    sides: stone,
    top: :plaster,
  })

  [far_bank, near_bank] = back_to_front(banks) else panic("a channel has two banks")
  pen.box(far_bank)
  pen.box(block(toward(facing, near, -inner, 0.0), toward(facing, far, inner, z), floor))
  if is_busy {
    for across in [-0.14, 0.14] {
      pen.line(
        [toward(facing, far, across, z), toward(facing, near, across, z)],
        :foam,
        style: :current,
      )
    }
  }

  pen.box(near_bank)
}

// No riser shows on a stair that climbs toward the eye, so each step shades the one before it.
fn tread_shadow(edit pen: Pen, facing: Direction, far: F64, z: F64) {
  corners = [(-0.19, -0.5), (0.0, -0.5), (0.0, 0.5), (-0.19, 0.5)]
  shadow = corners.map(((along, across)) => toward(facing, far + along, across, z))
  pen.polygon(shadow, :stone, :left, style: :patch)
}

fn stair_carpet(edit pen: Pen, facing: Direction, near: F64, far: F64, z: F64, rise: F64) {
  carpet(edit pen, facing, near, far, z)
  if faces_the_eye(facing) { return }
  corners = [(-1.0, 0.0), (1.0, 0.0), (1.0, rise), (-1.0, rise)]
  riser = corners.map(((side, drop)) => toward(facing, near, side * carpet_width, z - drop))
  pen.polygon(riser, :carpet, :right, style: :patch)
}
