// The things that a request can ask of the pieces that came with it. Any way round a loop will do,
// even if there's a shorter.
import ./circuit { Circuit }
import ./errand { Errand, is_merry }
import ./grid { Medium }
import ./ledger { Ledger }
import ./piece { Kind }
import ./survey { Endless }

pub type Goal =
  | endless_stair(flights: Int)
  | endless_stream(flights: Int)
  | one_loop_through_given(Kind)
  | merry_residents
  | no_stairs
  | restless_stair
  | knot
  | given_wheels_turn
  | given_lifts_run
  | lifted_residents

pub fn Goal.text(self) -> Text {
  match self {
    :endless_stair(flights) => "An endless stair that climbs every stair and tower that you were given, and gains {flights} flights or more"
    :endless_stream(flights) => "An endless stream that falls through every wheel and waterfall that you were given, and drops {flights} flights or more"
    :one_loop_through_given(kind) =>
      "One endless loop through every {kind.name} that you were given"
    :merry_residents => "The resident of every house that you were given walks downhill both ways"
    :no_stairs => "Not a single Stair piece"
    :restless_stair => "An endless stair that climbs every stair and tower that you were given, rises in all four directions, and has only four level pieces"
    :knot => "An endless stair over both bridges that you were given, and one endless stream that runs under both and falls through both wheels that you were given"
    :given_wheels_turn => "Every wheel that you were given turns"
    :given_lifts_run => "Every lift that you were given runs"
    :lifted_residents => "The resident of every house that you were given walks downhill both ways, and wouldn’t if the lifts that you were given stood still"
  }
}

pub fn Goal.is_met(self, ledger: Ledger) -> Bool {
  claim if result and @needs_wonder() { ledger.has_wonder() }

  // Whatever else a line asks of an endless stair or stream, that loop uses what was given.
  claim if result and self is :endless_stair(_) | :restless_stair | :knot {
    any found in ledger.all_loops(:path) { leaves_none_out(ledger, found.circuit, :stair, :tower) }
  }

  claim if result and self is :endless_stream(_) | :knot {
    any found in ledger.all_loops(:water) {
      leaves_none_out(ledger, found.circuit, :wheel, :waterfall)
    }
  }

  // The knot's stair goes over every given bridge, and the wheels' own stream goes under.
  claim if result and self == :knot {
    any stair in ledger.all_loops(:path) { misses_no_bridge(ledger, stair.circuit) }
  }

  claim if result and self == :knot {
    any stream in ledger.all_loops(:water) {
      misses_no_bridge(ledger, stream.circuit)
        and leaves_none_out(ledger, stream.circuit, :wheel, :waterfall)
    }
  }

  // Nobody whose house was given is left to climb or to stay at home, and nobody else matters.
  claim if self == :merry_residents and ledger.given(:house).size > 0 {
    result == every home, piece in ledger.pieces {
      if piece.is_given and piece.kind == :house {
        any errand in ledger.errands { errand.home == home and is_merry(errand) }
      }
    }
  }

  claim if self == :given_wheels_turn and ledger.given(:wheel).size > 0 {
    result == every wheel in ledger.given(:wheel) { ledger.survey.turning.has(wheel) }
  }

  claim if self == :given_lifts_run and ledger.given(:lift).size > 0 {
    result == every lift in ledger.given(:lift) { ledger.power.running.has(lift) }
  }

  // Each of them walks downhill both ways, and none would if the given lifts stood still.
  claim if self == :lifted_residents and ledger.given(:house).size > 0 {
    result == every home in ledger.given(:house) {
      is_merry_at(ledger.errands, home)
        and not is_merry_at(ledger.errands_without_given_lifts(), home)
    }
  }

  // No other way downhill earns that line while every given lift is stopped.
  claim if result and self == :lifted_residents {
    any lift in ledger.power.running { ledger.pieces[lift].is_given }
  }

  match self {
    :endless_stair(flights) => has_given_loop(ledger, :path, found => found.gain >= flights)
    :endless_stream(flights) => has_given_loop(ledger, :water, found => found.gain >= flights)
    :one_loop_through_given(kind) => {
      slopes = ledger.given(kind)
      ledger.all_loops(kind.medium).any(found => slopes_in_all(found.circuit, slopes))
    }
    :merry_residents => are_given_residents_merry(ledger)
    :lifted_residents => {
      if not are_given_residents_merry(ledger) { return false }
      otherwise = ledger.errands_without_given_lifts()
      not ledger.given(:house).any(home => has_merry_resident(otherwise, home))
    }
    :given_wheels_turn => are_all_among(ledger.given(:wheel), ledger.survey.turning)
    :given_lifts_run => are_all_among(ledger.given(:lift), ledger.power.running)
    :no_stairs => ledger.count(:stair) == 0
    :restless_stair => has_given_loop(ledger, :path, found => is_restless(ledger, found.circuit))
    :knot => {
      bridges = ledger.given(:bridge)
      bridges.size >= 2
        and has_given_loop(ledger, :path, found => passes_all(found.circuit, bridges))
        and has_given_loop(ledger, :water, found => passes_all(found.circuit, bridges))
    }
  }
}

pub spec fn Goal.needs_wonder(self) -> Bool { self != :no_stairs }

spec fn is_merry_at(errands: [Errand], home: Int) -> Bool {
  any errand in errands { errand.home == home and is_merry(errand) }
}

// The loop goes up or down inside every given piece of these two kinds.
spec fn leaves_none_out(ledger: Ledger, circuit: Circuit, ramp: Kind, shaft: Kind) -> Bool {
  every index, piece in ledger.pieces {
    if piece.is_given and (piece.kind == ramp or piece.kind == shaft) { circuit.slopes_in(index) }
  }
}

spec fn misses_no_bridge(ledger: Ledger, circuit: Circuit) -> Bool {
  every index, piece in ledger.pieces {
    if piece.is_given and piece.kind == :bridge {
      any link in circuit.links { link.from.piece == index }
    }
  }
}

// Whether one loop climbs every given stair and tower, or falls through every given wheel and
// waterfall, and also does the rest of what's asked.
fn has_given_loop(ledger: Ledger, medium: Medium, does_the_rest: fn(Endless) -> Bool) -> Bool {
  slopes = match medium {
    :path => ledger.given(:stair) + ledger.given(:tower)
    :water => ledger.given(:wheel) + ledger.given(:waterfall)
    :drive => panic("drive is level, so it has no endless loop")
  }

  ledger.all_loops(medium)
    .any(found => slopes_in_all(found.circuit, slopes) and does_the_rest(found))
}

// A loop that only crosses a tower's foot or its top doesn't count it.
fn slopes_in_all(circuit: Circuit, pieces: [Int]) -> Bool {
  pieces.all(piece => circuit.slopes_in(piece))
}

fn passes_all(circuit: Circuit, pieces: [Int]) -> Bool {
  pieces.all(piece => circuit.links.any(link => link.from.piece == piece))
}

// A line isn't met by there being nothing that it asks about.
fn are_all_among(given: [Int], moving: [Int]) -> Bool {
  not given.is_empty() and given.all(piece => moving.has(piece))
}

fn are_given_residents_merry(ledger: Ledger) -> Bool {
  homes = ledger.given(:house)
  not homes.is_empty() and homes.all(home => has_merry_resident(ledger.errands, home))
}

fn has_merry_resident(errands: [Errand], home: Int) -> Bool {
  errands.any(errand => errand.home == home and errand.is_downhill_both_ways())
}

fn is_restless(ledger: Ledger, circuit: Circuit) -> Bool {
  directions = Set.of(ledger.pieces_on(circuit, :stair).map(index => ledger.pieces[index].facing))
  directions.size == 4 and circuit.pieces().count(piece => not circuit.slopes_in(piece)) <= 4
}
