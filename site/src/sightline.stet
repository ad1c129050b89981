// Stepping aside, to see the town as it really stands. From there the false joins come apart on the
// screen, and so they stop working.
import ./art/frame { Frame }
import ./art/lens { Lens, Place }
import ./art/scene { Scene }
import ./clock
import ./rules/ledger { Ledger }
import ./workshop

// These are in radians. Much further round, and the backs of things would show.
const full_turn = 0.38
const turn_a_second = 0.5

pub var wants_aside = false
var turn = 0.0

pub live is_aside = @turn > 0.0
pub live share_turned = @turn / full_turn

pub live ledger = if @is_aside {
  Ledger.of(workshop.town.pieces, viewpoint: :aside)
} else {
  workshop.ledger
}

pub live scene = if @is_aside {
  Scene.of(@ledger, lens: Lens { turn: @turn, pivot: @pivot })
} else {
  workshop.scene
}

pub live has_lost_loops = @is_aside and workshop.ledger.loses_loops_in(@ledger)
pub live gaps = workshop.ledger.false_joins()

live pivot = {
  var total = Place {}
  for piece in workshop.town.pieces { total += Place.of(piece.center(:lower)) }
  total / F64(max(workshop.town.pieces.size, 1))
}

// The town spreads out as it turns, so the camera has to make room.
pub live spread = Frame.around(workshop.town.pieces, lens: Lens { turn: full_turn, pivot: @pivot })

pub fn toggle() { @wants_aside = not @wants_aside }

pub fn step_back() { @wants_aside = false }

pub fn return_at_once() {
  @wants_aside = false
  @turn = 0.0
}

task walk_round {
  restart on @wants_aside

  goal = if @wants_aside { full_turn } else { 0.0 }
  if clock.is_paused { @turn = goal }
  var last_frame = await Window.next_frame()
  while @turn != goal {
    now = await Window.next_frame()
    step = (now - last_frame) / 1000.0 * turn_a_second
    last_frame = now
    @turn = if @wants_aside { min(@turn + step, goal) } else { max(@turn - step, goal) }
  }
}
