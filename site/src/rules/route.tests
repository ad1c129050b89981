import ./mason { Mason, stair, stair_down, walkway }

fn lower(piece: Int) -> Stop { Stop { piece, deck: :lower } }

test "a route that never climbs goes down a stair, but not up it" {
  network = Network.of(Mason(:walkway).lay(:north_east, [stair, walkway]).pieces, :front)
  down = find_route(network, lower(2), lower(0), :never_climbing) else panic("it's all downhill")
  expect down.map(link => link.rise) == [0, -1, 0]
  expect find_route(network, lower(0), lower(2), :never_climbing) is none
  expect find_route(network, lower(0), lower(2), :any_way) is not none
  expect find_route(network, lower(0), lower(2), :around(1)) is none
}

test "a route takes the shorter way round" {
  plan = Mason(:walkway)
    .lay(:south_east, [walkway, walkway])
    .lay(:south_west, [walkway, walkway])
    .lay(:north_west, [walkway, walkway])
    .lay(:north_east, [walkway])
  network = Network.of(plan.pieces, :front)
  route = find_route(network, lower(0), lower(6), :any_way) else panic("a ring")
  expect route.map(link => link.to.piece) == [7, 6]
}
