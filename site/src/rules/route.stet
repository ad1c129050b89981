// Finds the shortest way from one deck to another.
import ./network { Link, Network, Stop }

// Which links a route may take. A route that's `around` a piece doesn't go up or down inside it.
pub type Manner = never_climbing | level | any_way | around(piece: Int)

pub fn Manner.allows(self, link: Link) -> Bool {
  claim if self == :never_climbing { result == not (link.rise > 0) }
  claim if self == :level { result == not (link.rise > 0 or link.rise < 0) }
  claim if self == :any_way { result }

  match self {
    :never_climbing => link.rise <= 0
    :level => link.rise == 0
    :any_way => true
    :around(piece) => link.rise == 0 or link.from.piece != piece
  }
}

// Whether these links, taken one after another, lead from `start` to `goal`.
pub spec fn leads(route: [Link], start: Stop, goal: Stop) -> Bool {
  if route.is_empty() { return start == goal }
  route[0].from == start
    and route[route.size - 1].to == goal
    and every i in 1..route.size { route[i - 1].to == route[i].from }
}

pub spec fn is_route(
  network: Network,
  route: [Link],
  start: Stop,
  goal: Stop,
  manner: Manner,
) -> Bool {
  leads(route, start, goal)
    and every link in route { network.links.has(link) and manner.allows(link) }
}

// In a spec, a list may be of any length.
spec data Way { links: List<Link> }

pub spec fn can_reach(network: Network, start: Stop, goal: Stop, manner: Manner) -> Bool {
  any way: Way { is_route(network, way.links, start, goal, manner) }
}

proof fn route_reaches(network: Network, route: [Link], start: Stop, goal: Stop, manner: Manner) {
  claim if is_route(network, route, start, goal, manner) { can_reach(network, start, goal, manner) }
}

proof fn one_step_on(network: Network, start: Stop, link: Link, manner: Manner) {
  require network.links.has(link) and manner.allows(link)
  claim if can_reach(network, start, link.from, manner) {
    can_reach(network, start, link.to, manner)
  }

  prove every way: Way {
    if is_route(network, way.links, start, link.from, manner) {
      can_reach(network, start, link.to, manner)
    }
  } by {
    route_reaches(network, way.links + [link], start, link.to, manner)
  }
}

proof fn retraced(network: Network, route: [Link], start: Stop, goal: Stop) {
  claim if is_route(network, route, start, goal, :level) { can_reach(network, goal, start, :level) }

  if not route.is_empty() and is_route(network, route, start, goal, :level) {
    retraced(network, route[1..], route[0].to, goal)
    one_step_on(network, goal, route[0].reversed(), :level)
  }
}

// A level way is level in both directions.
pub proof fn level_both_ways(network: Network, start: Stop, goal: Stop) {
  claim if can_reach(network, start, goal, :level) { can_reach(network, goal, start, :level) }

  prove every way: Way {
    if is_route(network, way.links, start, goal, :level) { can_reach(network, goal, start, :level) }
  } by {
    retraced(network, way.links, start, goal)
  }
}

proof fn followed_on(network: Network, start: Stop, route: [Link], via: Stop, goal: Stop) {
  claim if can_reach(network, start, via, :level) and is_route(network, route, via, goal, :level) {
    can_reach(network, start, goal, :level)
  }

  if not route.is_empty() and is_route(network, route, via, goal, :level) {
    one_step_on(network, start, route[0], :level)
    followed_on(network, start, route[1..], route[0].to, goal)
  }
}

// One level way after another is a level way.
pub proof fn level_all_along(network: Network, start: Stop, via: Stop, goal: Stop) {
  claim if can_reach(network, start, via, :level) and can_reach(network, via, goal, :level) {
    can_reach(network, start, goal, :level)
  }

  prove every way: Way {
    if can_reach(network, start, via, :level) and is_route(network, way.links, via, goal, :level) {
      can_reach(network, start, goal, :level)
    }
  } by {
    followed_on(network, start, way.links, via, goal)
  }
}

// Every stop that can be reached from `start`, with the last link of a shortest way there.
fn explore(network: Network, start: Stop, manner: Manner) -> Map<Stop, Link?> {
  claim result.has(start)
  claim every stop, last in result {
    if last is some(link) {
      link.to == stop and network.links.has(link) and manner.allows(link)
    }
  }

  claim every stop, _ in result { can_reach(network, start, stop, manner) }
  claim has_no_way_out(network, result, manner)

  var reached = Map<Stop, Link?>(), queue: List<Stop> = [start], next = 0
  reached[start] = none
  proof route_reaches(network, [], start, start, manner)
  while next < queue.size {
    invariant every stop in queue { can_reach(network, start, stop, manner) }
    invariant every stop, _ in reached { queue.has(stop) }
    invariant every i in 0..next { is_explored(network, reached, queue[i], manner) }

    exits = network.exits_from(queue[next])
    spec current = queue[next]
    for at, link in exits {
      invariant next < queue.size and queue[next] == current
      invariant every stop in queue { can_reach(network, start, stop, manner) }
      invariant every i in 0..next { is_explored(network, reached, queue[i], manner) }
      invariant every done in exits[..at] {
        if manner.allows(done) { reached.has(done.to) }
      }

      if manner.allows(link) and not reached.has(link.to) {
        proof one_step_on(network, start, link, manner)
        reached[link.to] = link
        queue.push(link.to)
      }
    }

    next += 1
  }

  reached
}

spec fn is_explored(
  network: Network,
  reached: Map<Stop, Link?>,
  stop: Stop,
  manner: Manner,
) -> Bool {
  every link in network.links {
    if link.from == stop and manner.allows(link) { reached.has(link.to) }
  }
}

spec fn has_no_way_out(network: Network, reached: Map<Stop, Link?>, manner: Manner) -> Bool {
  every link in network.links {
    if reached.has(link.from) and manner.allows(link) { reached.has(link.to) }
  }
}

// A route that begins among stops with no way out ends among them too.
proof fn stays_inside(
  network: Network,
  reached: Map<Stop, Link?>,
  route: [Link],
  start: Stop,
  goal: Stop,
  manner: Manner,
) {
  require has_no_way_out(network, reached, manner) and reached.has(start)
  claim if is_route(network, route, start, goal, manner) { reached.has(goal) }

  if not route.is_empty() {
    stays_inside(
      network,
      reached,
      route[..route.size - 1],
      start,
      route[route.size - 1].from,
      manner,
    )
  }
}

// The stops that can be reached from `start`, with the nearest first.
pub fn reachable(network: Network, start: Stop, manner: Manner) -> List<Stop> {
  claim every stop: Stop { result.has(stop) == can_reach(network, start, stop, manner) }

  reached = explore(network, start, manner)
  prove every stop: Stop {
    every way: Way {
      if is_route(network, way.links, start, stop, manner) { reached.has(stop) }
    }
  } by {
    stays_inside(network, reached, way.links, start, stop, manner)
  }

  reached.keys()
}

// A shortest route, which is none only if there's no route at all.
pub fn find_route(network: Network, start: Stop, goal: Stop, manner: Manner) -> List<Link>? {
  claim if result is some(route) { is_route(network, route, start, goal, manner) }
  claim if result is none {
    every route: List<Link> { not is_route(network, route, start, goal, manner) }
  }

  reached = explore(network, start, manner)
  if not reached.has(goal) {
    prove every route: List<Link> { not is_route(network, route, start, goal, manner) } by {
      stays_inside(network, reached, route, start, goal, manner)
    }

    return none
  }

  var route = List<Link>(), at = goal
  while at != start {
    invariant is_route(network, route, at, goal, manner)

    link = reached.get(at) else panic("a link leaves a stop that was reached")
    last = link else panic("only the start is reached by no link")
    route.insert(0, last)
    at = last.from
  }

  route
}
