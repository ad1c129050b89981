// The things that a request can ask for. Each is judged on the loops in the ledger.
import ./circuit { Circuit }
import ./grid { Medium }
import ./ledger { Ledger }
import ./piece { Kind }

pub type Goal =
  | endless_stair(flights: Int)
  | endless_stream(flights: Int)
  | wheels_on_one_stream(Int)
  | towers_on_one_stair(Int)
  | merry_residents(Int)
  | no_stairs
  | restless_stair
  | knot

pub fn Goal.text(self) -> Text {
  match self {
    :endless_stair(flights) => "An endless stair that gains {flights} flights or more"
    :endless_stream(flights) => "An endless stream that falls {flights} flights or more"
    :wheels_on_one_stream(1) => "A wheel that turns"
    :wheels_on_one_stream(count) => "{count} wheels turned by one stream"
    :towers_on_one_stair(count) => "{count} towers on one endless stair"
    :merry_residents(count) => "{count} residents who walk downhill both ways"
    :no_stairs => "Not a single Stair piece"
    :restless_stair =>
      "An endless stair that climbs in all four directions, and has only four level pieces"
    :knot => "An endless stair that crosses an endless stream by two bridges"
  }
}

pub fn Goal.is_met(self, ledger: Ledger) -> Bool {
  match self {
    :endless_stair(flights) => ledger.loops(:path).any(found => found.gain >= flights)
    :endless_stream(flights) => ledger.loops(:water).any(found => found.gain >= flights)
    :wheels_on_one_stream(count) => has_loop_through(ledger, :water, :wheel, count)
    :towers_on_one_stair(count) => has_loop_through(ledger, :path, :tower, count)
    :merry_residents(count) => ledger.merry_residents() >= count
    :no_stairs => ledger.count(:stair) == 0
    :restless_stair => ledger.loops(:path).any(found => is_restless(ledger, found.circuit))
    :knot => ledger.loops(:path).any(stair => {
      ledger.loops(:water).any(stream => shared_bridges(ledger, stair.circuit, stream.circuit) >= 2)
    })
  }
}

// A loop that only crosses a tower's foot or its top doesn't count it.
fn has_loop_through(ledger: Ledger, medium: Medium, kind: Kind, count: Int) -> Bool {
  ledger.loops(medium).any(found => {
    ledger.pieces_on(found.circuit, kind).count(piece => found.circuit.slopes_in(piece)) >= count
  })
}

fn is_restless(ledger: Ledger, circuit: Circuit) -> Bool {
  directions = Set.of(ledger.pieces_on(circuit, :stair).map(index => ledger.pieces[index].facing))
  directions.size == 4 and circuit.pieces().count(piece => not circuit.slopes_in(piece)) <= 4
}

fn shared_bridges(ledger: Ledger, a: Circuit, b: Circuit) -> Int {
  under = ledger.pieces_on(b, :bridge)
  ledger.pieces_on(a, :bridge).count(bridge => under.has(bridge))
}
