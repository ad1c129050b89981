// Lays out a plan a piece at a time, as a player would. The requests and the tests use it.
import ./grid { Direction }
import ./piece { Deck, Kind, Piece, Side, Storeys }
import ./tool { Tool }

pub const walkway = Tool { kind: :walkway }
pub const stair = Tool { kind: :stair }
pub const stair_down = Tool { kind: :stair, slope: :down }
pub const house = Tool { kind: :house }
pub const channel = Tool { kind: :channel }
pub const cascade = Tool { kind: :cascade, slope: :down }
pub const cascade_up = Tool { kind: :cascade }
pub const wheel = Tool { kind: :wheel, slope: :down }
pub const bridge = Tool { kind: :bridge }
pub const axle = Tool { kind: :axle }

pub fn tower(storeys: Storeys) -> Tool { Tool { kind: :tower, storeys } }
pub fn lift(storeys: Storeys) -> Tool { Tool { kind: :lift, storeys } }
pub fn waterfall(storeys: Storeys) -> Tool { Tool { kind: :waterfall, slope: :down, storeys } }

// It stands on one deck of one piece, and builds on from there.
pub type Mason { pub readonly pieces: List<Piece>, standing_on: Piece, deck: Deck = :lower }

pub fn Mason.new(kind: Kind, x: Int = 0, y: Int = 0, z: Int = 0) -> Mason {
  first = Piece { kind, x, y, z }
  Mason { pieces: [first], standing_on: first, deck: if kind == :axle { :gearing } else { :lower } }
}

// Builds a row of pieces, and moves to the far end of it.
pub fn Mason.lay(self, facing: Direction, tools: [Tool]) -> Mason {
  var mason = self
  for tool in tools {
    end = mason.standing_on.end(Side { deck: mason.deck, facing })
    piece = tool.fitted_to(end) else panic("a plan's pieces fit each other")
    mason.pieces.push(piece)
    mason.standing_on = piece
    mason.deck = piece.deck_beyond(end)
  }

  mason
}

// Builds one piece to the side, and stays where it is.
pub fn Mason.beside(self, facing: Direction, tool: Tool) -> Mason {
  Mason { ..self, pieces: @lay(facing, [tool]).pieces }
}

// Starts again somewhere else.
pub fn Mason.start_again(self, kind: Kind, x: Int, y: Int, z: Int = 0) -> Mason {
  Mason { ..Mason(kind, x: x, y: y, z: z), pieces: @pieces + [Piece { kind, x, y, z }] }
}

// Moves to the top of the shaft that it's standing on.
pub fn Mason.go_up(self) -> Mason { Mason { ..self, deck: :upper } }

// These two mark pieces as coming with a request.
pub fn Mason.keep_all(self) -> Mason {
  Mason { ..self, pieces: @pieces.map(piece => Piece { ..piece, is_given: true }) }
}

pub fn Mason.keep_last(self) -> Mason {
  var mason = self
  mason.pieces[@pieces.size - 1].is_given = true
  mason
}
