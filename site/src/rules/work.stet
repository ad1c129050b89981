// Whether a town has any of the player's own work in it, which is worth a question before it goes.
import ./old_town { old_town }
import ./piece { Piece }
import ./request { Request }

// `request` is the one that these pieces answer, and is none for the player's own town.
pub fn is_players_work(pieces: [Piece], request: Request?) -> Bool {
  if request is not none { return pieces.any(piece => not piece.is_given) }
  not pieces.is_empty() and not is_old_town(pieces)
}

// A piece that was erased and built again is later in the list, so the order doesn't matter.
fn is_old_town(pieces: [Piece]) -> Bool {
  originals = old_town()
  pieces.size == originals.size
    and originals.all(original => pieces.any(piece => are_alike(piece, original)))
}

// Every piece records a facing and storeys, even where they make no difference, as to a walkway.
fn are_alike(a: Piece, b: Piece) -> Bool {
  (a.kind, a.x, a.y, a.z) == (b.kind, b.x, b.y, b.z)
    and a.rise() == b.rise()
    and a.sides() == b.sides()
}
