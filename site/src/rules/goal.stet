// The things that a request can ask for. Any way round a loop will do, even if there's a shorter.
import ./circuit { Circuit }
import ./errand { is_merry }
import ./grid { Medium }
import ./ledger { Ledger }
import ./piece { Kind }

pub type Goal =
  | endless_stair(flights: Int)
  | endless_stream(flights: Int)
  | one_loop_through_given(Kind)
  | merry_residents(Int)
  | no_stairs
  | restless_stair
  | knot

pub fn Goal.text(self) -> Text {
  match self {
    :endless_stair(flights) => "An endless stair that gains {flights} flights or more"
    :endless_stream(flights) => "An endless stream that falls {flights} flights or more"
    :one_loop_through_given(kind) =>
      "One endless loop through every {kind.name} that you were given"
    :merry_residents(count) => "{count} residents who walk downhill both ways"
    :no_stairs => "Not a single Stair piece"
    :restless_stair =>
      "An endless stair that climbs in all four directions, and has only four level pieces"
    :knot => "An endless stair that crosses an endless stream by two bridges"
  }
}

pub fn Goal.is_met(self, ledger: Ledger) -> Bool {
  claim if result and @needs_wonder() { ledger.has_wonder() }

  // Whatever else a line asks of an endless stair or stream, that loop uses what was given.
  claim if result and self is :endless_stair(_) | :restless_stair | :knot {
    any found in ledger.all_loops(:path) { leaves_none_out(ledger, found.circuit, :stair, :tower) }
  }

  claim if result and self is :endless_stream(_) | :knot {
    any found in ledger.all_loops(:water) {
      leaves_none_out(ledger, found.circuit, :wheel, :waterfall)
    }
  }

  // Nobody whose house was given is left to climb, or to stay at home.
  claim if result and self is :merry_residents(_) {
    every home, piece in ledger.pieces {
      if piece.is_given and piece.kind == :house {
        any errand in ledger.errands { errand.home == home and is_merry(errand) }
      }
    }
  }

  match self {
    :endless_stair(flights) => ledger.all_loops(:path).any(found => found.gain >= flights)
    :endless_stream(flights) => ledger.all_loops(:water).any(found => found.gain >= flights)
    :one_loop_through_given(kind) =>
      ledger.all_loops(kind.medium).any(found => takes_in_given(ledger, found.circuit, kind))
    :merry_residents(count) => ledger.merry_residents() >= count
    :no_stairs => ledger.count(:stair) == 0
    :restless_stair => ledger.all_loops(:path).any(found => is_restless(ledger, found.circuit))
    :knot => {
      (stairs, streams) = (bridges_by_loop(ledger, :path), bridges_by_loop(ledger, :water))
      stairs.any(over => streams.any(under => over.count(bridge => under.has(bridge)) >= 2))
    }
  }
}

pub spec fn Goal.needs_wonder(self) -> Bool {
  match self {
    :no_stairs => false
    :merry_residents(count) => count > 0
    else => true
  }
}

// The loop goes up or down inside every given piece of these two kinds.
spec fn leaves_none_out(ledger: Ledger, circuit: Circuit, ramp: Kind, shaft: Kind) -> Bool {
  every index, piece in ledger.pieces {
    if piece.is_given and (piece.kind == ramp or piece.kind == shaft) { circuit.slopes_in(index) }
  }
}

// A loop that only crosses a tower's foot or its top doesn't count it.
fn takes_in_given(ledger: Ledger, circuit: Circuit, kind: Kind) -> Bool {
  for index, piece in ledger.pieces {
    if piece.kind == kind and piece.is_given and not circuit.slopes_in(index) { return false }
  }

  true
}

fn is_restless(ledger: Ledger, circuit: Circuit) -> Bool {
  directions = Set.of(ledger.pieces_on(circuit, :stair).map(index => ledger.pieces[index].facing))
  directions.size == 4 and circuit.pieces().count(piece => not circuit.slopes_in(piece)) <= 4
}

// The bridges that each loop passes. Many loops may pass the same ones, which are then given once.
fn bridges_by_loop(ledger: Ledger, medium: Medium) -> List<List<Int>> {
  claim result.size <= ledger.all_loops(medium).size

  Set.of(ledger.all_loops(medium).map(found => ledger.pieces_on(found.circuit, :bridge))).keys()
}
