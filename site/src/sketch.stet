// The architect's sketch of one answer to the open request.
import ./rules/piece { Piece }
import ./workshop

pub var is_wanted = false

// It's what's left of the request's plan, once the player's own pieces have taken room.
pub live pieces: List<Piece> = if @is_wanted and not workshop.meets_request {
  workshop.plan.filter(piece => workshop.town.has_room_for(piece))
} else {
  []
}

pub fn toggle() { @is_wanted = not @is_wanted }
pub fn put_away() { @is_wanted = false }
