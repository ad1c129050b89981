// The cursor, which stands on a deck: where it is, and whether it can be seen.
import ./art/lens { Dot, Lens }
import ./art/stroll { standing_place }
import ./camera
import ./rules/network { Stop }
import ./rules/piece { Deck, Piece }
import ./sightline
import ./workshop

// It remembers the piece itself, since a piece's position changes when others are erased.
pub var chosen: (Piece, Deck)? = none
var is_shown = false

// If its piece has gone, the cursor is on the newest one.
pub live stop: Stop? = {
  pieces = workshop.town.pieces
  if @chosen is some((piece, deck)) and pieces.find(piece) is some(index) {
    Stop { piece: index, deck }
  } else if pieces.is_empty() {
    none
  } else {
    Stop { piece: pieces.size - 1, deck: :lower }
  }
}

// Where its middle is in the picture. It's none unless the cursor is drawn.
pub live middle: Dot? = if @is_shown and not sightline.is_aside and @stop is some(here) {
  middle_on(here)
} else {
  none
}

fn middle_on(there: Stop) -> Dot { Lens {}.project(standing_place(workshop.town.pieces, there)) }

pub fn can_be_seen() -> Bool { camera.is_in_sight(@middle else return false) }

pub fn would_be_seen_on(there: Stop) -> Bool { camera.is_in_sight(middle_on(there)) }

pub fn hide() { @is_shown = false }

pub fn put_on(piece: Piece, deck: Deck) { @chosen = (piece, deck) }

// Shows it there, and moves the view only if it couldn't otherwise be seen.
pub fn show_on(piece: Piece, deck: Deck) {
  put_on(piece, deck)
  @is_shown = true
  camera.bring_into_sight(@middle else panic("the cursor is only moved from the front"))
}
