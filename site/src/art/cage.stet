// A lift's cage, and the timetable that every running lift keeps.
import ../rules/piece { Piece }
import ./lens { Place, at }
import ./pen { Block, Pen, block }

// It runs up the lift's left corner, clear of those who only cross a landing.
pub const cage_corner = Place { x: -0.26, y: 0.26 }
pub const cage_half = 0.19

// It waits at the foot, goes up, waits at the top, and comes down.
pub const wait_seconds = 1.0
pub const ride_seconds = 4.0
pub const round_seconds: F64 = 2.0 * (wait_seconds + ride_seconds)

// The middle of its floor, after it has run for this long.
pub fn cage_place(lift: Piece, seconds: F64) -> Place {
  (foot, top) = (Place.of(lift.center(:lower)), Place.of(lift.center(:upper)))
  time = seconds % round_seconds
  is_going_up = time < round_seconds / 2.0
  (from, to) = if is_going_up { (foot, top) } else { (top, foot) }
  ridden = max(time % (round_seconds / 2.0) - wait_seconds, 0.0)
  from + (to - from) * (ridden / ride_seconds) + cage_corner
}

// It's drawn round the middle of its floor, and is open at the front so that a rider shows.
pub fn cage(edit pen: Pen) {
  (half, roof) = (cage_half, 0.8)
  pen.box(Block {
    from: at(-half, -half, -0.07),
    to: at(half, half, 0.0),
    sides: :tile,
    top: :ochre,
  })

  pen.box(block(at(-half, -half, 0.0), at(half, 0.03 - half, 0.26), :tile))
  pen.box(block(at(-half, -half, 0.0), at(0.03 - half, half, 0.26), :tile))
  for (x, y) in [(-1.0, 1.0), (-1.0, 0.0), (-1.0, -1.0), (0.0, -1.0), (1.0, -1.0)] {
    pen.line([at(x * half, y * half, 0.26), at(x * half, y * half, roof)], :shadow)
  }

  pen.box(block(at(-half, -half, roof), at(half, half, roof + 0.06), :tile))
}
