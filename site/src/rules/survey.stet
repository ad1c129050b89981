// Finds a town's impossible loops, and the wheels that they turn.
import ./circuit { Circuit, find_circuit }
import ./grid { Medium }
import ./network { Link, Network, Viewpoint, height_of, is_step }
import ./piece { Piece }
import ./route { is_route, leads }

// A loop that falls and never rises, and so climbs forever if it's taken the other way.
// Its gain is how many flights each lap climbs.
pub type Endless { pub readonly circuit: Circuit, pub readonly gain: Int }
  claim every link in @circuit.links { link.rise <= 0 }
  claim @gain > 0 and @gain == -@circuit.links.sum(link => link.rise)

pub fn Endless.of(take circuit: Circuit) -> Endless {
  proved require circuit.links[0].rise < 0 and every link in circuit.links { link.rise <= 0 }

  Endless { gain: -circuit.links.sum(link => link.rise), circuit }
}

// Enough endless loops that every fall which lies on one is in one of them.
pub fn endless_loops(network: Network) -> List<Endless> {
  claim every found in result {
    every link in found.circuit.links { network.links.has(link) }
  }

  claim every link in network.links { is_accounted_for(network, result, link) }

  var loops = List<Endless>()
  for fall in network.links {
    if fall.rise >= 0 or loops.any(found => found.circuit.links.has(fall)) { continue }
    circuit = find_circuit(network, fall, :never_climbing) else continue
    loops.push(Endless.of(circuit))
  }

  loops
}

// If the link is a fall with a way back that never climbs, then it's in one of these loops.
spec fn is_accounted_for(network: Network, loops: [Endless], link: Link) -> Bool {
  is_found = any found in loops { found.circuit.links.has(link) }
  is_dead_end = every back: List<Link> {
    not is_route(network, back, link.to, link.from, :never_climbing)
  }

  link.rise >= 0 or is_found or is_dead_end
}

// Loops that go both up and down, which do no work. They're listed to tell the player why.
fn idle_loops(network: Network, endless: [Endless]) -> List<Circuit> {
  var loops = List<Circuit>()
  for fall in network.links {
    piece = fall.from.piece
    if fall.rise >= 0 or endless.any(found => found.circuit.slopes_in(piece)) { continue }
    if loops.any(circuit => circuit.slopes_in(piece)) { continue }
    loops.push(find_circuit(network, fall, :around(piece)) else continue)
  }

  loops
}

pub type Survey {
  pub readonly network: Network,
  pub readonly endless: List<Endless>,
  pub readonly idle: List<Circuit>,
  // These are the positions, among the town's pieces, of the wheels that turn.
  pub readonly turning: List<Int>,
}
  claim @turning.is_empty() or not @endless.is_empty()

pub fn Survey.of(pieces: [Piece], viewpoint: Viewpoint) -> Survey {
  // A wheel turns only on a loop of joined pieces whose rises and falls don't sum to zero.
  claim every wheel in result.turning {
    any found in result.endless {
      found.circuit.slopes_in(wheel)
        and found.circuit.links.sum(link => link.rise) != 0
        and every link in found.circuit.links { is_step(pieces, viewpoint, link) }
    }
  }

  // Every wheel on a loop that was found does turn, and nothing else does.
  claim every wheel in result.turning { 0 <= wheel < pieces.size }
  claim every later in 0..result.turning.size {
    every earlier in 0..later { result.turning[earlier] < result.turning[later] }
  }

  claim every index in 0..pieces.size {
    result.turning.has(index)
      == (pieces[index].kind == :wheel
        and result.endless.any(found => found.circuit.slopes_in(index)))
  }

  // No step is made up or overlooked, and nor is any fall that has a way back without climbing.
  claim every link: Link {
    result.network.links.has(link) == is_step(pieces, viewpoint, link)
  }

  claim every link in result.network.links {
    is_accounted_for(result.network, result.endless, link)
  }

  // Nothing comes for free in a town that could really be built.
  claim if is_honest(pieces, result.network.links) { result.endless.is_empty() }
  claim if viewpoint == :aside { result.endless.is_empty() and result.turning.is_empty() }

  network = Network.of(pieces, viewpoint)
  endless = endless_loops(network)
  var turning = List<Int>()
  for index, piece in pieces {
    if piece.kind == :wheel and endless.any(found => found.circuit.slopes_in(index)) {
      turning.push(index)
    }
  }

  if not endless.is_empty() {
    proof rises_add_up(pieces, endless[0].circuit.links)
  }

  Survey { idle: idle_loops(network, endless), network, endless, turning }
}

// Every join is between decks that really are at the same height.
pub spec fn is_honest(pieces: [Piece], links: [Link]) -> Bool {
  every link in links {
    0 <= link.from.piece < pieces.size
      and 0 <= link.to.piece < pieces.size
      and link.rise == height_of(pieces, link.to) - height_of(pieces, link.from)
  }
}

// Along an honest route, the rises add up to the difference in height between its ends.
pub proof fn rises_add_up(pieces: [Piece], route: [Link]) {
  require route.size > 0 and leads(route, route[0].from, route[route.size - 1].to)
  claim if is_honest(pieces, route) {
    route.sum(link => link.rise)
      == height_of(pieces, route[route.size - 1].to) - height_of(pieces, route[0].from)
  }

  if route.size > 1 { rises_add_up(pieces, route[..route.size - 1]) }
}

// What a loop carries.
pub fn medium_of(pieces: [Piece], circuit: Circuit) -> Medium {
  first = circuit.links[0].from
  pieces[first.piece].medium(first.deck)
}
