// Each house's resident walks to a neighbor's and back, and would rather not climb.
import ./network { Link, Network, Stop }
import ./piece { Piece }
import ./route { Manner, can_reach, find_route, is_route, level_both_ways, reachable }

// `home` and `host` are the positions of two houses among the town's pieces.
pub data Errand { home: Int, host: Int, there: List<Link>, back: List<Link> }

fn doorstep(house: Int) -> Stop { Stop { piece: house, deck: :lower } }

fn descends(route: [Link]) -> Bool {
  route.all(link => link.rise <= 0) and route.any(link => link.rise < 0)
}

pub fn Errand.is_downhill_both_ways(self) -> Bool {
  claim result == is_merry(self)

  descends(@there) and descends(@back)
}

// No step of it climbs, and it ends lower than it began, going by its steps.
spec fn is_downhill(route: [Link]) -> Bool {
  route.sum(link => link.rise) < 0 and every link in route { link.rise <= 0 }
}

// One errand for each resident who can get to another house. It's the nearest easy visit if there
// is one, and otherwise the shortest way to the nearest house, whatever its slopes.
pub fn errands(pieces: [Piece], network: Network) -> List<Errand> {
  claim every errand in result { is_walkable(network, errand) }
  claim every errand in result { are_two_houses(pieces, errand.home, errand.host) }

  // Nobody is counted twice.
  claim every later in 0..result.size {
    every earlier in 0..later { result[earlier].home != result[later].home }
  }

  // Nobody stays at home who could get to another house.
  claim every home in 0..pieces.size {
    if can_visit(pieces, network, home) {
      any errand in result { errand.home == home }
    }
  }

  // Whoever has an easy visit to make walks downhill both ways.
  claim every errand in result {
    if has_easy_visit(pieces, network, errand.home) { is_merry(errand) }
  }

  var downhill_from = Map<Int, List<Int>>()
  for home, piece in pieces {
    if piece.kind == :house {
      downhill_from[home] = houses_reached(pieces, network, home, :never_climbing)
    }
  }

  var found = List<Errand>()
  for home, piece in pieces {
    invariant every errand in found { errand.home < home }

    if piece.kind != :house { continue }
    found.push(errand_from(pieces, network, downhill_from, home) else continue)
  }

  found
}

// `downhill_from` has the houses that each house can reach without climbing.
fn errand_from(
  pieces: [Piece],
  network: Network,
  downhill_from: Map<Int, List<Int>>,
  home: Int,
) -> Errand? {
  require 0 <= home < pieces.size and pieces[home].kind == :house
  proved require every from in 0..pieces.size {
    if pieces[from].kind == :house {
      downhill_from.get(from) is some(hosts)
        and are_reached(pieces, network, from, :never_climbing, hosts)
    }
  }

  claim if result is none { not can_visit(pieces, network, home) }
  claim if result is some(errand) {
    errand.home == home
      and are_two_houses(pieces, home, errand.host)
      and is_walkable(network, errand)
  }

  claim if result is some(errand) and has_easy_visit(pieces, network, home) { is_merry(errand) }

  alongside = houses_reached(pieces, network, home, :level)
  easy_host = downhill_from[home].first_where(
    host => not alongside.has(host) and downhill_from[host].has(home)
  )
  if easy_host is some(host) {
    errand = visit(network, home, host, :never_climbing)
    proof level_both_ways(network, doorstep(host), doorstep(home))
    proof drops_unless_level(network, errand.there, home, host)
    proof drops_unless_level(network, errand.back, host, home)
    return errand
  }

  nearest = try houses_reached(pieces, network, home, :any_way).first()
  visit(network, home, nearest, :any_way)
}

proof fn drops_unless_level(network: Network, route: [Link], from: Int, to: Int) {
  require is_route(network, route, doorstep(from), doorstep(to), :never_climbing)
  claim is_downhill(route) or has_way(network, from, to, :level)
}

pub spec fn is_merry(errand: Errand) -> Bool {
  is_downhill(errand.there) and is_downhill(errand.back)
}

spec fn can_visit(pieces: [Piece], network: Network, home: Int) -> Bool {
  any host in 0..pieces.size {
    are_two_houses(pieces, home, host) and has_way(network, home, host, :any_way)
  }
}

spec fn are_reached(
  pieces: [Piece],
  network: Network,
  home: Int,
  manner: Manner,
  hosts: [Int],
) -> Bool {
  every host: Int {
    hosts.has(host) == (are_two_houses(pieces, home, host) and has_way(network, home, host, manner))
  }
}

spec fn are_two_houses(pieces: [Piece], home: Int, host: Int) -> Bool {
  home != host
    and 0 <= home < pieces.size
    and 0 <= host < pieces.size
    and pieces[home].kind == :house
    and pieces[host].kind == :house
}

spec fn has_way(network: Network, from: Int, to: Int, manner: Manner) -> Bool {
  can_reach(network, doorstep(from), doorstep(to), manner)
}

// There's another house that needs no climb either way, and isn't on the same level stretch.
spec fn has_easy_visit(pieces: [Piece], network: Network, home: Int) -> Bool {
  any host in 0..pieces.size {
    are_two_houses(pieces, home, host)
      and has_way(network, home, host, :never_climbing)
      and has_way(network, host, home, :never_climbing)
      and not has_way(network, home, host, :level)
  }
}

spec fn is_walkable(network: Network, errand: Errand) -> Bool {
  (home, host) = (doorstep(errand.home), doorstep(errand.host))
  is_route(network, errand.there, home, host, :any_way)
    and is_route(network, errand.back, host, home, :any_way)
}

// The other houses that can be reached from this one, with the nearest first.
fn houses_reached(pieces: [Piece], network: Network, home: Int, manner: Manner) -> List<Int> {
  require 0 <= home < pieces.size and pieces[home].kind == :house
  claim are_reached(pieces, network, home, manner, result)

  reachable(network, doorstep(home), manner)
    .filter(
      stop => stop.deck == :lower and stop.piece != home and pieces[stop.piece].kind == :house
    )
    .map(stop => stop.piece)
}

fn visit(network: Network, home: Int, host: Int, manner: Manner) -> Errand {
  claim result.home == home and result.host == host
  claim is_route(network, result.there, doorstep(home), doorstep(host), manner)
  claim is_route(network, result.back, doorstep(host), doorstep(home), manner)

  there = find_route(network, doorstep(home), doorstep(host), manner)
    else panic("the host can be reached")
  back = find_route(network, doorstep(host), doorstep(home), manner) else panic("so can home")
  Errand { home, host, there, back }
}
