// Sweeping a whole town away for another, and the question that comes first.
import widgets/dialog
import ./camera
import ./career
import ./history
import ./remarks
import ./rules/town { Town }
import ./rules/work { is_players_work }
import ./workshop

fn holds_work() -> Bool { is_players_work(workshop.town.pieces, career.open_request) }

// Asks the player whether a town may go. `accept` is the label of the button for yes.
pub fn ask(question: Str, accept: Str) -> Bool {
  detail = "Undo brings your town back until you close or reload the page. To keep it for good, make a print of it first."
  await dialog.confirm(question, detail: detail, accept: accept, is_destructive: true)
}

pub action offer_to_start_over(fresh: Town, question: Str, accept: Str) {
  skip if running

  if not holds_work() or await ask(question, accept) { start_over(fresh) }
}

pub fn start_over(fresh: Town) {
  history.take_step(fresh)
  remarks.clear()
  camera.show_all()
}
