// Undo and Redo, and what they do to the cursor and the view.
import ./art/aim { dot_of }
import ./camera
import ./career
import ./cursor
import ./remarks
import ./rules/piece { Deck, Piece }
import ./rules/request { Request }
import ./rules/town { Town }
import ./rules/trail { Trail }
import ./workshop

// Each town has its own Undo. The player's own is under none.
var trails = Map<Request?, Trail>()

pub live can_undo = @trails.get(career.open_request)?.can_undo(workshop.town) else false
pub live can_redo = @trails.get(career.open_request)?.can_redo(workshop.town) else false

// Saves a change to the open town, as one step that can be undone.
pub fn take_step(changed: Town) {
  if changed != workshop.town {
    @trails.get_or_insert(career.open_request, Trail()).record(workshop.town, changed)
  }

  workshop.save(changed)
}

pub fn undo() {
  go_to(@trails.get_or_insert(career.open_request, Trail()).undo(workshop.town) else return)
}

pub fn redo() {
  go_to(@trails.get_or_insert(career.open_request, Trail()).redo(workshop.town) else return)
}

// The cursor stays on a piece that has only moved. Whatever comes back is brought into view, or it
// would seem to be lost, but a structure isn't lost while the cursor on it can be seen.
fn go_to(remembered: Town) {
  returning = remembered.pieces.filter(piece => not workshop.town.pieces.has(piece))
  moved = cursor_moved_in(remembered.pieces)
  workshop.save(remembered)
  remarks.clear()
  if moved is some((piece, deck)) {
    cursor.put_on(piece, deck)
    if cursor.can_be_seen() { return }
  }

  if not camera.are_on_stage(returning.map(piece => dot_of(piece.center(:lower)))) {
    camera.show_all()
  }
}

// The cursor's piece and deck in `after`, if that has the same piece at another height.
fn cursor_moved_in(after: [Piece]) -> (Piece, Deck)? {
  (piece, deck) = try cursor.chosen
  if after.size != workshop.town.pieces.size { return none }
  moved = after[try workshop.town.pieces.find(piece)]
  if moved.z != piece.z and Piece { ..moved, z: piece.z } == piece { (moved, deck) } else { none }
}
