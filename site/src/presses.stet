// What a press of a key or a button does at the cursor.
import ./cursor
import ./edits
import ./remarks
import ./rules/grid { Direction }
import ./rules/network { Stop }
import ./rules/town { Shift }
import ./sightline
import ./toolbox
import ./workshop

// Every press is made from the front. The cursor isn't drawn from aside, so it hasn't been seen.
fn come_to_front() {
  if sightline.is_aside { cursor.hide() }
  sightline.return_at_once()
}

// Delete, Raise and Lower act just when the cursor can be seen, and this returns where. Otherwise
// the press only brings the cursor into sight, so that the next one acts.
fn where_to_act() -> Stop? {
  come_to_front()
  here = try cursor.stop
  if cursor.can_be_seen() { return here }
  visit(here)
  none
}

pub fn erase() {
  here = where_to_act() else return
  edits.erase(here.piece)
}

pub fn shift(way: Shift) {
  // With nothing to move, it doesn't even step back from aside.
  if workshop.town.pieces.is_empty() { return }
  here = where_to_act() else return
  edits.shift(here.piece, way)
  cursor.show_on(workshop.town.pieces[here.piece], here.deck)
}

// Walks to the piece that's joined on this side, or builds one there if there's none.
pub fn go(facing: Direction) {
  come_to_front()
  here = cursor.stop else return build_first()
  piece = workshop.town.pieces[here.piece]
  cursor.show_on(piece, here.deck)

  // A lift's foot has two ends on each side, for a path and for drive.
  sides = piece.sides().filter(it => {
    it.facing == facing
      and (piece.kind.form != :shaft or (it.deck == :upper) == (here.deck == :upper))
  })

  if sides.is_empty() {
    return remarks.say("This {piece.kind.name} has no end to the {facing.label}.")
  }

  network = workshop.ledger.survey.network
  for side in sides {
    if network.neighbor(Stop { ..here, deck: side.deck }, facing) is some(next) {
      return visit(next)
    }
  }

  if toolbox.is_erasing {
    return remarks.say("Press Delete to erase, or choose a piece to build.")
  }

  for end in sides.map(side => piece.end(side)) {
    built = toolbox.tool.fitted_to(end) else continue
    if edits.build(built) { cursor.show_on(built, built.deck_beyond(end)) }
    return
  }

  remarks.say(capitalized("{toolbox.kind.with_article()} doesn’t fit that end."))
}

fn capitalized(sentence: Str) -> Text { sentence[..1].upper_ascii() + sentence[1..] }

fn build_first() {
  first = toolbox.tool.standing_at(0, 0) else panic("the middle of the ground is in range")
  if not toolbox.is_erasing and edits.build(first) { cursor.show_on(first, :lower) }
}

fn visit(next: Stop) {
  piece = workshop.town.pieces[next.piece]
  cursor.show_on(piece, next.deck)
  remarks.say(match next.deck {
    :upper if piece.kind.form == :shaft => "On top of a {piece.kind.name}."
    else => "On {piece.kind.with_article()}."
  })
}

// Moves through the pieces in the order that they were built, to reach those that aren't joined.
pub fn skip(count: Int) {
  come_to_front()
  here = cursor.stop else return
  visit(Stop { piece: (here.piece + count).floor_mod(workshop.town.pieces.size), deck: :lower })
}

pub fn change_deck() {
  come_to_front()
  here = cursor.stop else return
  if workshop.town.pieces[here.piece].kind.form != :shaft { return }
  visit(Stop { ..here, deck: if here.deck == :upper { :lower } else { :upper } })
}
