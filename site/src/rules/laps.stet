// Every way round a town's endless loops. The survey lists only the shortest, but a request may ask
// for a longer one.
import ./circuit { Circuit }
import ./network { Link, Network }
import ./route { is_route }
import ./survey { Endless }

// A wide square can be crossed in millions of ways, so the search has to stop somewhere.
const max_steps = 20_000

pub type Laps { pub readonly found: List<Endless> = [], steps_left: Int = max_steps }
  // Going round twice, or in a figure of eight, doesn't make a longer loop.
  claim every lap in @found { never_returns(lap.circuit.links) }

// No two of its steps leave the same deck.
spec fn never_returns(way: [Link]) -> Bool {
  every later in 0..way.size {
    every earlier in 0..later { way[earlier].from != way[later].from }
  }
}

// Whether the search stopped early, and so may have missed some.
pub fn Laps.is_cut_short(self) -> Bool { @steps_left <= 0 }

// `listed` has every fall that's on an endless loop, so no other fall needs to be tried.
pub fn Laps.of(network: Network, listed: [Endless]) -> Laps {
  claim if listed.is_empty() { result.found.is_empty() }
  claim every lap in result.found {
    every link in lap.circuit.links { network.links.has(link) }
  }

  var laps = Laps {}
  if listed.is_empty() { return laps }
  var untried = Set.of(listed.flat_map(found => found.circuit.links))
  for fall in network.links {
    if fall.rise >= 0 or not untried.has(fall) { continue }
    laps.follow(network, untried, [fall])

    // Every lap through this fall has now been found.
    _ = untried.swap_remove(fall)
  }

  laps
}

// Adds each lap that begins with `way`, and goes on by level steps and by these falls.
fn Laps.follow(edit self, network: Network, falls: Set<Link>, way: [Link]) {
  proved require way.size > 0 and way[0].rise < 0 and never_returns(way)
  proved require is_route(network, way, way[0].from, way[way.size - 1].to, :never_climbing)
  claim every lap in @found {
    (old @found).has(lap) or every link in lap.circuit.links { network.links.has(link) }
  }

  if @is_cut_short() { return }
  @steps_left -= 1
  at = way[way.size - 1].to
  if at == way[0].from {
    @found.push(Endless.of(Circuit.of(way)))
  } else if not way.any(link => link.from == at) {
    for next in network.exits_from(at) {
      if next.rise == 0 or (next.rise < 0 and falls.has(next)) {
        @follow(network, falls, way + [next])
      }
    }
  }
}
