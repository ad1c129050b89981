// The town that's being built, and all that can be done to it.
import storage
import extra/undo { History }
import ./art/frame { Frame }
import ./art/lens { Lens }
import ./art/scene { Scene }
import ./camera
import ./rules/ledger { Ledger }
import ./rules/old_town { old_town }
import ./rules/piece { Piece }
import ./rules/sites { loose_ends, near_miss }
import ./rules/town { Town }

// If another tab changes the town, Undo here mustn't wipe that out.
live saved = storage.slot("town", Town.ready_made(old_town()), on.outside_change: @history.clear())
var history = History<Town>.new(max_steps: 200)

pub live town = @saved.value
pub live ledger = Ledger.of(@town.pieces)
pub live scene = Scene.of(@ledger)
pub live loose = loose_ends(@town.pieces, @ledger.survey.network)
pub live can_undo = @history.can_undo()
pub live can_redo = @history.can_redo()

// A line about whatever was done last.
pub var remark = ""

pub fn say(text: Str) { @remark = text }

pub fn show_all() {
  camera.show(Frame.around(@town.pieces, Lens {}, 640.0, 440.0).padded(30.0))
}

task frame_first_town { show_all() }

// Replaces the town, as one step that can be undone.
fn replace(changed: Town) {
  @remark = ""
  if changed == @town { return }
  @history.record(@town)
  @saved.set(changed)
}

pub fn start_over(fresh: Town) {
  replace(fresh)
  show_all()
}

// Returns false if the piece was refused.
pub fn build(piece: Piece) -> ignorable Bool {
  var changed = copy @town
  changed.add(piece) catch refusal {
    say(refusal.message)
    return false
  }

  entries_before = @ledger.entries()
  replace(changed)
  if @ledger.entries().first_where(entry => not entries_before.has(entry)) is some(entry) {
    say("{entry.title}. {entry.detail}")
  } else if near_miss(piece, @loose) is some(miss) {
    way = if miss.flights > 0 { "low" } else { "high" }
    say("Nearly. This is {miss.flights.abs().with_noun("flight", "flights")} too {way} to join.")
  }

  true
}

pub fn erase(index: Int) {
  var changed = copy @town
  changed.remove(index) catch refusal { return say(refusal.message) }
  replace(changed)
}

pub fn undo() {
  var changed = copy @town
  if @history.undo(edit changed) { restore(changed) }
}

pub fn redo() {
  var changed = copy @town
  if @history.redo(edit changed) { restore(changed) }
}

fn restore(earlier: Town) {
  @remark = ""
  @saved.set(earlier)
}
