// The town that's open, as it's saved, and what's worked out from it.
import storage
import ./art/scene { Scene }
import ./career
import ./rules/ledger { Ledger }
import ./rules/old_town { old_town }
import ./rules/piece { Piece }
import ./rules/request { Request }
import ./rules/sites { loose_ends }
import ./rules/town { Town }

live own_town = storage.slot("town", Town.ready_made(old_town()))
live attempts = storage.slot("attempts", Map<Request, Town>())

pub live town = if career.open_request is some(request) {
  @attempts.value.get(request) else Town.ready_made(request.given())
} else {
  @own_town.value
}

// Whatever is done on the page, a request's town keeps the pieces that it came with.
tested claim if career.open_request is some(request) {
  @town.pieces.filter(piece => piece.is_given) == request.given()
}

pub live ledger = Ledger.of(@town.pieces)
pub live scene = Scene.of(@ledger)
pub live loose = loose_ends(@town.pieces, @ledger.survey.network)
pub live meets_request = career.open_request?.is_met(@ledger) else false
pub live plan: List<Piece> = career.open_request?.plan() else []

// Stores the open town, and the seal if it wins one. This is for history.stet, which every change
// goes through so that it can be undone.
pub fn save(changed: Town) {
  request = career.open_request else return @own_town.set(changed)
  @attempts.change(towns => towns[request] = changed)
  if @meets_request { career.fulfill(request) }
}
