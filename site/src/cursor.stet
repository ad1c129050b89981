// Building with the keyboard. The cursor stands on a deck, and builds or walks on from there.
import ./art/lens { Dot, Lens }
import ./art/stroll { standing_place }
import ./camera
import ./edits
import ./remarks
import ./rules/grid { Direction }
import ./rules/network { Stop }
import ./rules/piece { Deck, Piece }
import ./rules/town { Shift }
import ./sightline
import ./toolbox
import ./workshop

// It remembers the piece itself, since a piece's position changes when others are erased.
var chosen: (Piece, Deck)? = none
var is_shown = false

// If its piece has gone, the cursor is on the newest one.
live stop: Stop? = {
  pieces = workshop.town.pieces
  if @chosen is some((piece, deck)) and pieces.find(piece) is some(index) {
    Stop { piece: index, deck }
  } else if pieces.is_empty() {
    none
  } else {
    Stop { piece: pieces.size - 1, deck: :lower }
  }
}

// Where its middle is in the picture. It's none unless the cursor is drawn.
pub live middle: Dot? = if @is_shown and not sightline.is_aside and @stop is some(here) {
  Lens {}.project(standing_place(workshop.town.pieces, here))
} else {
  none
}

pub fn can_be_seen() -> Bool { camera.is_in_sight(@middle else return false) }

pub fn hide() { @is_shown = false }

pub fn put_on(piece: Piece, deck: Deck) { @chosen = (piece, deck) }

// Returns whether the view had to move.
pub fn show_on(piece: Piece, deck: Deck) -> ignorable Bool {
  put_on(piece, deck)
  @is_shown = true
  dot = @middle else panic("the cursor is only moved from the front")
  if camera.is_in_sight(dot) { return false }
  if not camera.are_on_stage([dot]) { camera.show_all() }
  camera.uncover(dot)
  true
}

// Keeps the cursor on its piece, if that's only at another height in `after`. Returns whether
// the piece has moved.
pub fn follow(before: [Piece], after: [Piece]) -> Bool {
  (piece, deck) = @chosen else return false
  index = before.find(piece) else return false
  if after.size != before.size or piece != Piece { ..after[index], z: piece.z } { return false }
  put_on(after[index], deck)
  after[index] != piece
}

// Walks to the piece that's joined on this side, or builds one there if there's none.
pub fn go(facing: Direction) {
  here = @stop else return build_first()
  piece = workshop.town.pieces[here.piece]
  show_on(piece, here.deck)

  // A lift's foot has two ends on each side, for a path and for drive.
  sides = piece.sides().filter(it => {
    it.facing == facing
      and (piece.kind.form != :shaft or (it.deck == :upper) == (here.deck == :upper))
  })

  if sides.is_empty() {
    return remarks.say("This {piece.kind.name} has no end to the {facing.label}.")
  }

  network = workshop.ledger.survey.network
  for side in sides {
    if network.neighbor(Stop { ..here, deck: side.deck }, facing) is some(next) {
      return visit(next)
    }
  }

  if toolbox.is_erasing {
    return remarks.say("Press Delete to erase, or choose a piece to build.")
  }

  for end in sides.map(side => piece.end(side)) {
    built = toolbox.tool.fitted_to(end) else continue
    if edits.build(built) { show_on(built, built.deck_beyond(end)) }
    return
  }

  kind = toolbox.kind
  remarks.say("{kind.article().replace("a", "A")} {kind.name} doesn’t fit that end.")
}

fn build_first() {
  first = toolbox.tool.standing_at(0, 0) else panic("the middle of the ground is in range")
  if not toolbox.is_erasing and edits.build(first) { show_on(first, :lower) }
}

fn visit(next: Stop) {
  piece = workshop.town.pieces[next.piece]
  show_on(piece, next.deck)
  remarks.say(match next.deck {
    :upper if piece.kind.form == :shaft => "On top of a {piece.kind.name}."
    else => "On {piece.kind.article()} {piece.kind.name}."
  })
}

// Moves through the pieces in the order that they were built, to reach those that aren't joined.
pub fn skip(count: Int) {
  here = @stop else return
  visit(Stop { piece: (here.piece + count).floor_mod(workshop.town.pieces.size), deck: :lower })
}

pub fn change_deck() {
  here = @stop else return
  if workshop.town.pieces[here.piece].kind.form != :shaft { return }
  visit(Stop { ..here, deck: if here.deck == :upper { :lower } else { :upper } })
}

// If the cursor can't be seen, a press only shows it, so that nothing is erased unseen.
pub fn erase() {
  here = @stop else return
  if can_be_seen() { edits.erase(here.piece) } else { visit(here) }
}

// Nor is anything raised or lowered unseen.
pub fn shift(way: Shift) {
  here = @stop else return
  if not can_be_seen() { return visit(here) }
  edits.shift(here.piece, way)
  show_on(workshop.town.pieces[here.piece], here.deck)
}
