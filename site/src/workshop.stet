// The town that's being built, and all that can be done to it.
import storage
import widgets/dialog
import ./art/aim { dot_of }
import ./art/frame { Frame }
import ./art/scene { Scene }
import ./camera
import ./career
import ./cursor
import ./rules/ledger { Entry, Ledger }
import ./rules/old_town { old_town }
import ./rules/piece { Piece }
import ./rules/request { Request }
import ./rules/sites { loose_ends, near_miss }
import ./rules/town { Shift, Town }
import ./rules/trail { Trail }
import ./rules/work { is_players_work }

live own_town = storage.slot("town", Town.ready_made(old_town()))
live attempts = storage.slot("attempts", Map<Request, Town>())

// Each town has its own Undo. The player's own is under none.
var trails = Map<Request?, Trail>()

pub live town = if career.open_request is some(request) {
  @attempts.value.get(request) else Town.ready_made(request.given())
} else {
  @own_town.value
}

// Whatever is done on the page, a request's town keeps the pieces that it came with.
tested claim if career.open_request is some(request) {
  @town.pieces.filter(piece => piece.is_given) == request.given()
}

pub live ledger = Ledger.of(@town.pieces)
pub live scene = Scene.of(@ledger)
pub live loose = loose_ends(@town.pieces, @ledger.survey.network)
pub live can_undo = @trails.get(career.open_request)?.can_undo(@town) else false
pub live can_redo = @trails.get(career.open_request)?.can_redo(@town) else false

// A line about whatever was done last.
pub var remark = ""

pub fn say(text: Str) { @remark = text }

pub live meets_request = career.open_request?.is_met(@ledger) else false
live plan: List<Piece> = career.open_request?.plan() else []

// The sketch is what's left of the request's plan, once the player's own pieces have taken room.
pub var shows_sketch = false

pub live sketch: List<Piece> = if @shows_sketch and not @meets_request {
  @plan.filter(piece => @town.has_room_for(piece))
} else {
  []
}

pub fn toggle_sketch() { @shows_sketch = not @shows_sketch }

// The frame leaves room for the rest of a request's plan.
pub fn show_all() { camera.show(Frame.around(@town.pieces + @plan)) }

// Puts away whatever was showing for the town before this one.
pub fn arrive() {
  @remark = ""
  @shows_sketch = false
  show_all()
}

task frame_first_town { show_all() }

// Replaces the town, as one step that can be undone.
fn replace(changed: Town) {
  if changed != @town {
    @trails.get_or_insert(career.open_request, Trail()).record(@town, changed)
  }

  save(changed)
}

fn holds_work() -> Bool { is_players_work(@town.pieces, career.open_request) }

// Asks the player whether a town may go. `accept` is the label of the button for yes.
pub fn ask_to_sweep_away(question: Str, accept: Str) -> Bool {
  detail = "Undo brings your town back until you close or reload the page. To keep it for good, make a print of it first."
  await dialog.confirm(question, detail: detail, accept: accept, is_destructive: true)
}

pub action offer_to_start_over(fresh: Town, question: Str, accept: Str) {
  skip if running

  if not holds_work() or await ask_to_sweep_away(question, accept) { start_over(fresh) }
}

pub fn start_over(fresh: Town) {
  replace(fresh)
  show_all()
}

// Returns false if the piece was refused.
pub fn build(piece: Piece) -> ignorable Bool {
  var changed = copy @town
  changed.add(piece) catch refusal {
    say(refusal.message)
    return false
  }

  replace_and_announce(changed)
  if @remark.is_empty() and near_miss(piece, @loose) is some(miss) {
    way = if miss.flights > 0 { "low" } else { "high" }
    say("Nearly. This is {miss.flights.abs().with_noun("flight", "flights")} too {way} to join.")
  }

  true
}

// Raises or lowers the structure of the piece at `index`.
pub fn shift(index: Int, way: Shift) {
  var changed = copy @town
  changed.shift(index, way) catch refusal { return say(refusal.message) }
  replace_and_announce(changed)
}

// The remark is left empty unless a request has been fulfilled or there's a new loop.
fn replace_and_announce(changed: Town) {
  entries_before = @ledger.entries()
  met_before = @meets_request
  replace(changed)
  if @meets_request and not met_before {
    say("The request is fulfilled!")
  } else if new_entry(entries_before, @ledger.entries()) is some(entry) {
    say("{entry.title}. {entry.detail}")
  }
}

// Two loops may read the same, so this goes by how many there are of each.
fn new_entry(before: [Entry], after: [Entry]) -> Entry? {
  after.first_where(entry => after.count(it => it == entry) > before.count(it => it == entry))
}

pub fn erase(index: Int) {
  var changed = copy @town
  changed.remove(index) catch refusal { return say(refusal.message) }
  replace(changed)
}

pub fn undo() {
  restore(@trails.get_or_insert(career.open_request, Trail()).undo(@town) else return)
}

pub fn redo() {
  restore(@trails.get_or_insert(career.open_request, Trail()).redo(@town) else return)
}

// Whatever comes back is brought into view, or it would seem to be lost. A structure that has only
// moved isn't lost while the cursor on it can be seen.
fn restore(remembered: Town) {
  returning = remembered.pieces.filter(piece => not @town.pieces.has(piece))
  is_followed = cursor.follow(@town.pieces, remembered.pieces)
  save(remembered)
  if is_followed and cursor.can_be_seen() { return }
  if not camera.are_on_stage(returning.map(piece => dot_of(piece.center(:lower)))) { show_all() }
}

fn save(changed: Town) {
  @remark = ""
  request = career.open_request else return @own_town.set(changed)
  @attempts.change(towns => towns[request] = changed)
  if @meets_request { career.fulfill(request) }
}
