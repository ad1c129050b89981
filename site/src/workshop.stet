// The town that's being built, and all that can be done to it.
import storage
import widgets/dialog
import ./art/aim { dot_of }
import ./art/scene { Scene }
import ./camera
import ./career
import ./cursor
import ./remarks { Findings }
import ./rules/ledger { Ledger }
import ./rules/old_town { old_town }
import ./rules/piece { Piece }
import ./rules/request { Request }
import ./rules/sites { loose_ends, near_miss }
import ./rules/town { Shift, Town }
import ./rules/trail { Trail }
import ./rules/work { is_players_work }

live own_town = storage.slot("town", Town.ready_made(old_town()))
live attempts = storage.slot("attempts", Map<Request, Town>())

// Each town has its own Undo. The player's own is under none.
var trails = Map<Request?, Trail>()

pub live town = if career.open_request is some(request) {
  @attempts.value.get(request) else Town.ready_made(request.given())
} else {
  @own_town.value
}

// Whatever is done on the page, a request's town keeps the pieces that it came with.
tested claim if career.open_request is some(request) {
  @town.pieces.filter(piece => piece.is_given) == request.given()
}

pub live ledger = Ledger.of(@town.pieces)
pub live scene = Scene.of(@ledger)
pub live loose = loose_ends(@town.pieces, @ledger.survey.network)
pub live can_undo = @trails.get(career.open_request)?.can_undo(@town) else false
pub live can_redo = @trails.get(career.open_request)?.can_redo(@town) else false

pub live meets_request = career.open_request?.is_met(@ledger) else false
pub live plan: List<Piece> = career.open_request?.plan() else []

// Replaces the town, as one step that can be undone.
fn replace(changed: Town) {
  if changed != @town {
    @trails.get_or_insert(career.open_request, Trail()).record(@town, changed)
  }

  save(changed)
}

fn holds_work() -> Bool { is_players_work(@town.pieces, career.open_request) }

// Asks the player whether a town may go. `accept` is the label of the button for yes.
pub fn ask_to_sweep_away(question: Str, accept: Str) -> Bool {
  detail = "Undo brings your town back until you close or reload the page. To keep it for good, make a print of it first."
  await dialog.confirm(question, detail: detail, accept: accept, is_destructive: true)
}

pub action offer_to_start_over(fresh: Town, question: Str, accept: Str) {
  skip if running

  if not holds_work() or await ask_to_sweep_away(question, accept) { start_over(fresh) }
}

pub fn start_over(fresh: Town) {
  replace(fresh)
  remarks.clear()
  camera.show_all()
}

// Returns false if the piece was refused.
pub fn build(piece: Piece) -> ignorable Bool {
  var changed = copy @town
  changed.add(piece) catch refusal {
    remarks.say(refusal.message)
    return false
  }

  before = findings()
  replace(changed)
  news = remarks.news(before, findings())
  remarks.say(news else near_miss(piece, @loose).map(remarks.nearly) else "")
  true
}

// Raises or lowers the structure of the piece at `index`.
pub fn shift(index: Int, way: Shift) {
  var changed = copy @town
  changed.shift(index, way) catch refusal { return remarks.say(refusal.message) }
  before = findings()
  replace(changed)
  remarks.say(remarks.news(before, findings()) else "")
}

fn findings() -> Findings {
  Findings { meets_request: @meets_request, entries: @ledger.entries() }
}

pub fn erase(index: Int) {
  var changed = copy @town
  changed.remove(index) catch refusal { return remarks.say(refusal.message) }
  replace(changed)
  remarks.clear()
}

pub fn undo() {
  restore(@trails.get_or_insert(career.open_request, Trail()).undo(@town) else return)
}

pub fn redo() {
  restore(@trails.get_or_insert(career.open_request, Trail()).redo(@town) else return)
}

// Whatever comes back is brought into view, or it would seem to be lost. A structure that has only
// moved isn't lost while the cursor on it can be seen.
fn restore(remembered: Town) {
  returning = remembered.pieces.filter(piece => not @town.pieces.has(piece))
  is_followed = cursor.follow(@town.pieces, remembered.pieces)
  save(remembered)
  remarks.clear()
  if is_followed and cursor.can_be_seen() { return }
  if not camera.are_on_stage(returning.map(piece => dot_of(piece.center(:lower)))) {
    camera.show_all()
  }
}

fn save(changed: Town) {
  request = career.open_request else return @own_town.set(changed)
  @attempts.change(towns => towns[request] = changed)
  if @meets_request { career.fulfill(request) }
}
