// Loops, and what their rises and falls add up to.
import ./network { Link, Network, Stop }
import ./route { Manner, find_route, is_route, leads, reachable }

// A way that ends where it began.
pub type Circuit { pub readonly links: List<Link> }
  claim @links.size > 0 and leads(@links, @links[0].from, @links[0].from)

pub fn Circuit.of(links: [Link]) -> Circuit {
  proved require links.size > 0 and leads(links, links[0].from, links[0].from)

  Circuit { links }
}

pub fn Circuit.rises(self) -> Int { @links.sum(link => max(link.rise, 0)) }
pub fn Circuit.falls(self) -> Int { @links.sum(link => max(-link.rise, 0)) }

// The positions of the pieces that it passes through, each given once.
pub fn Circuit.pieces(self) -> List<Int> { Set.of(@links.map(link => link.from.piece)).keys() }

// Whether it goes up or down inside this piece.
pub fn Circuit.slopes_in(self, piece: Int) -> Bool {
  claim result == any link in @links { link.from.piece == piece and link.rise != 0 }

  @links.any(link => link.from.piece == piece and link.rise != 0)
}

// The shortest circuit that begins with this link.
pub fn find_circuit(network: Network, first: Link, manner: Manner) -> Circuit? {
  claim if result is some(circuit) {
    circuit.links[0] == first
      and is_route(network, circuit.links[1..], first.to, first.from, manner)
  }

  claim if result is none {
    every rest: List<Link> { not is_route(network, rest, first.to, first.from, manner) }
  }

  rest = try find_route(network, first.to, first.from, manner)
  Circuit { links: [first] + rest }
}

// Every loop sums to zero just if each deck can be given a height that all the steps agree with.
pub fn all_sum_to_zero(network: Network) -> Bool {
  var heights = Map<Stop, Int>()
  for link in network.links {
    if heights.has(link.from) { continue }

    // The nearest come first, so each but the first is next to one that has its height.
    for stop in reachable(network, link.from, :any_way) {
      back = network.exits_from(stop).first_where(it => heights.has(it.to))
      heights[stop] = back.map(it => heights[it.to] - it.rise) else 0
    }
  }

  network.links.all(link => heights[link.from] + link.rise == heights[link.to])
}
