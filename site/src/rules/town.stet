// A town is its pieces. Everything else about it is worked out from them.
import json { Json }
import ./network { Link, is_join }
import ./piece { Coordinate, Deck, Piece, Side }
import ./structure { structure_of }

// This keeps the picture quick to draw.
pub const max_pieces = 250

pub table Refusal | message: Str {
  crowded         | "Something is already there, as far as anyone can see."
  full            | "The town has no stone left. Take a piece away first."
  given           | "That piece came with the request, and has to stay."
  anchored        | "Part of this structure came with the request, and has to stay where it is."
  blocked         | "Something is in the way, as far as anyone can see."
  too_far         | "This structure can’t go any further from the ground."
}

// Which way a structure is moved.
pub table Shift | flights: Int {
  raise         | 1
  lower         | -1
}

pub type Town { pub readonly pieces: List<Piece> = [] }
  claim @pieces.size <= max_pieces
  // No piece is built on a part of the screen that an earlier one takes up.
  // allow(slow-guard): the claim above keeps the list short.
  claim every later in 0..@pieces.size {
    every earlier in 0..later { not @pieces[later].crowds(@pieces[earlier]) }
  }

pub Town is Json

pub fn Town.new() -> Town { Town {} }

// A town of these pieces, which fails if they don't all fit.
pub fn Town.of(pieces: [Piece]) -> Town {
  var town = Town()
  for piece in pieces { town.add(piece) }
  town
}

// The same, for pieces that are known to fit, such as a request's plan.
pub fn Town.ready_made(plan: [Piece]) -> Town {
  Town.of(plan) catch _ { panic("these pieces were known to fit") }
}

pub fn Town.has_room_for(self, piece: Piece) -> Bool {
  claim result == every other in @pieces { not piece.crowds(other) }

  not @pieces.any(other => piece.crowds(other))
}

pub fn Town.add(edit self, piece: Piece) {
  claim succeeds == (old @pieces.size < max_pieces and old @has_room_for(piece))
  claim if fails { identical(self, old self) } else { @pieces == old @pieces + [piece] }

  if @pieces.size >= max_pieces { fail Refusal.full }
  if not @has_room_for(piece) { fail Refusal.crowded }
  @pieces.push(piece)
}

pub fn Town.remove(edit self, index: Int) {
  require 0 <= index < @pieces.size
  claim fails == (old @pieces)[index].is_given
  claim if fails { identical(self, old self) }
  claim if succeeds {
    @pieces == (old @pieces)[..index] + (old @pieces)[index + 1..]
  }

  if @pieces[index].is_given { fail Refusal.given }
  _ = @pieces.remove(index)
}

// Moves the whole structure of the piece at `index`. Every piece keeps its position in the list.
pub fn Town.shift(edit self, index: Int, way: Shift) {
  require 0 <= index < @pieces.size
  spec before = old @pieces
  spec structure = structure_of(before, index)
  spec rise = if way == :raise { 1 } else { -1 }
  claim succeeds == every member in structure { can_move(before, structure, member, rise) }
  claim if fails { identical(self, old self) }

  // The structure's pieces change only in height, and the others not at all.
  claim @pieces.size == before.size
  claim if succeeds {
    every i, piece in @pieces {
      piece.z == before[i].z + (if structure.has(i) { rise } else { 0 })
        and Piece { ..piece, z: before[i].z } == before[i]
    }
  }

  // No join is ever broken, and what came with a request stays where it is.
  claim every link: Link {
    if is_join(before, :front, link) { is_join(@pieces, :front, link) }
  }

  claim every i, piece in before {
    if piece.is_given { @pieces[i] == piece }
  }

  members = structure_of(@pieces, index)
  if members.any(member => @pieces[member].is_given) { fail Refusal.anchored }
  var shifted = copy @pieces
  for at, member in members {
    invariant shifted.size == @pieces.size
    invariant every i, piece in shifted {
      piece.z == @pieces[i].z + (if members[..at].has(i) { rise } else { 0 })
        and Piece { ..piece, z: @pieces[i].z } == @pieces[i]
    }

    shifted[member].z = Coordinate.of(@pieces[member].z + way.flights) else fail Refusal.too_far
  }

  // Pieces that move together stay as far apart as they were.
  for other, piece in @pieces {
    invariant every i in 0..other {
      members.has(i) or every member in members { not shifted[member].crowds(@pieces[i]) }
    }

    if members.has(other) { continue }
    if members.any(member => shifted[member].crowds(piece)) { fail Refusal.blocked }
  }

  prove every later in 0..shifted.size {
    every earlier in 0..later { not shifted[later].crowds(shifted[earlier]) }
  } by {
    crowding_is_mutual(shifted[later], shifted[earlier])
    if members.has(later) == members.has(earlier) {
      move_together(@pieces[later], @pieces[earlier], shifted[later], shifted[earlier])
    }
  }

  @pieces = shifted
}

proof fn crowding_is_mutual(a: Piece, b: Piece) { claim a.crowds(b) == b.crowds(a) }

proof fn move_together(a: Piece, b: Piece, moved_a: Piece, moved_b: Piece) {
  require Piece { ..moved_a, z: a.z } == a and Piece { ..moved_b, z: b.z } == b
  require moved_a.z - a.z == moved_b.z - b.z
  claim moved_a.crowds(moved_b) == a.crowds(b)
}

spec fn can_move(pieces: [Piece], structure: [Int], member: Int, rise: Int) -> Bool {
  piece = pieces[member]
  z = Coordinate.of(piece.z + rise) else return false
  not piece.is_given
    and every i, other in pieces { structure.has(i) or not Piece { ..piece, z }.crowds(other) }
}

// No deck is straight behind a deck of another piece.
pub proof fn decks_never_coincide(town: Town, a: Int, a_deck: Deck, b: Int, b_deck: Deck) {
  require 0 <= a < town.pieces.size and 0 <= b < town.pieces.size and a != b
  claim town.pieces[a].center(a_deck).spot() != town.pieces[b].center(b_deck).spot()
}

// An end is never joined to two others.
pub proof fn joins_never_fork(
  town: Town,
  from: Piece,
  side: Side,
  a: Int,
  a_side: Side,
  b: Int,
  b_side: Side,
) {
  require 0 <= a < town.pieces.size and town.pieces[a].sides().has(a_side)
  require 0 <= b < town.pieces.size and town.pieces[b].sides().has(b_side)

  spec end = from.end(side)
  claim if end.meets(town.pieces[a].end(a_side)) and end.meets(town.pieces[b].end(b_side)) {
    a == b and a_side == b_side
  }

  if a != b { decks_never_coincide(town, a, a_side.deck, b, b_side.deck) }
}
