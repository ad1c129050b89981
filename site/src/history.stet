// Undo and Redo, and what they do to the cursor and the view.
import ./art/aim { dot_of }
import ./camera
import ./career
import ./cursor
import ./remarks
import ./rules/request { Request }
import ./rules/town { Town }
import ./rules/trail { Trail }
import ./workshop

// Each town has its own Undo. The player's own is under none.
var trails = Map<Request?, Trail>()

pub live can_undo = @trails.get(career.open_request)?.can_undo(workshop.town) else false
pub live can_redo = @trails.get(career.open_request)?.can_redo(workshop.town) else false

// Saves a change to the open town, as one step that can be undone.
pub fn take_step(changed: Town) {
  if changed != workshop.town {
    @trails.get_or_insert(career.open_request, Trail()).record(workshop.town, changed)
  }

  workshop.save(changed)
}

pub fn undo() {
  go_to(@trails.get_or_insert(career.open_request, Trail()).undo(workshop.town) else return)
}

pub fn redo() {
  go_to(@trails.get_or_insert(career.open_request, Trail()).redo(workshop.town) else return)
}

// Whatever comes back is brought into view, or it would seem to be lost. A structure that has only
// moved isn't lost while the cursor on it can be seen.
fn go_to(remembered: Town) {
  returning = remembered.pieces.filter(piece => not workshop.town.pieces.has(piece))
  is_followed = cursor.follow(workshop.town.pieces, remembered.pieces)
  workshop.save(remembered)
  remarks.clear()
  if is_followed and cursor.can_be_seen() { return }
  if not camera.are_on_stage(returning.map(piece => dot_of(piece.center(:lower)))) {
    camera.show_all()
  }
}
