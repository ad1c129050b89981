// Each house's resident walks to a neighbor's and back, and would rather not climb.
import ./network { Link, Network, Stop }
import ./piece { Piece }
import ./route { Manner, find_route, is_route, reachable }

// `home` and `host` are the positions of two houses among the town's pieces.
pub data Errand { home: Int, host: Int, there: List<Link>, back: List<Link> }

fn doorstep(house: Int) -> Stop { Stop { piece: house, deck: :lower } }

fn descends(route: [Link]) -> Bool {
  route.all(link => link.rise <= 0) and route.any(link => link.rise < 0)
}

pub fn Errand.is_downhill_both_ways(self) -> Bool {
  claim result == (is_downhill(@there) and is_downhill(@back))

  descends(@there) and descends(@back)
}

// No step of it climbs, and it ends lower than it began, going by its steps.
pub spec fn is_downhill(route: [Link]) -> Bool {
  route.sum(link => link.rise) < 0 and every link in route { link.rise <= 0 }
}

// One errand for each resident who can get to another house. It's downhill both ways if it can be.
pub fn errands(pieces: [Piece], network: Network) -> List<Errand> {
  claim every errand in result { is_walkable(network, errand) }

  var downhill_from = Map<Int, List<Int>>()
  for home, piece in pieces {
    if piece.kind == :house {
      downhill_from[home] = houses_reached(pieces, network, home, :never_climbing)
    }
  }

  var found = List<Errand>()
  for home, below in downhill_from {
    alongside = houses_reached(pieces, network, home, :level)
    easy_host = below.first_where(
      host => not alongside.has(host) and (downhill_from.get(host) else []).has(home)
    )
    errand = if easy_host is some(host) {
      visit(network, home, host, :never_climbing)
    } else {
      nearest = houses_reached(pieces, network, home, :any_way).first() else continue
      visit(network, home, nearest, :any_way)
    }

    found.push(errand)
  }

  found
}

spec fn is_walkable(network: Network, errand: Errand) -> Bool {
  (home, host) = (doorstep(errand.home), doorstep(errand.host))
  is_route(network, errand.there, home, host, :any_way)
    and is_route(network, errand.back, host, home, :any_way)
}

// The other houses that can be reached from this one, with the nearest first.
fn houses_reached(pieces: [Piece], network: Network, home: Int, manner: Manner) -> List<Int> {
  reachable(network, doorstep(home), manner)
    .map(stop => stop.piece)
    .filter(index => index != home and pieces[index].kind == :house)
}

fn visit(network: Network, home: Int, host: Int, manner: Manner) -> Errand {
  claim is_walkable(network, result)

  there = find_route(network, doorstep(home), doorstep(host), manner)
    else panic("the host can be reached")
  back = find_route(network, doorstep(host), doorstep(home), manner) else panic("so can home")
  Errand { home, host, there, back }
}
