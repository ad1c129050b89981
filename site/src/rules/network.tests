import ./mason { Mason, bridge, channel, lift, stair, walkway }

fn lower(piece: Int) -> Stop { Stop { piece, deck: :lower } }
fn upper(piece: Int) -> Stop { Stop { piece, deck: :upper } }

test "walkways that only seem to touch are joined, but only from the front" {
  pieces = [Piece { kind: :walkway, x: 0, y: 0, z: 0 }, Piece { kind: :walkway, x: 5, y: 4, z: 12 }]
  front = Network.of(pieces, :front)
  expect front.neighbor(lower(0), :south_east) == lower(1)
  expect front.neighbor(lower(1), :north_west) == lower(0)
  expect front.links.size == 2
  expect Network.of(pieces, :aside).links.is_empty()
}

test "a stair joins at its foot and its head, and not along its sides" {
  plan = Mason(:walkway).lay(:north_east, [stair, walkway]).start_again(:walkway, 1, -1)
  network = Network.of(plan.pieces, :front)
  expect network.neighbor(lower(0), :north_east) == lower(1)
  expect network.neighbor(upper(1), :north_east) == lower(2)
  expect network.links.has(Link { from: lower(1), to: upper(1), rise: 1 })
  expect network.links.has(Link { from: upper(1), to: lower(1), rise: -1 })
  expect network.exits_from(lower(3)).is_empty()
}

test "a walkway doesn't join a channel" {
  plan = Mason(:walkway).start_again(:channel, 1, 0)
  expect Network.of(plan.pieces, :front).links.is_empty()
}

test "a bridge keeps its path and its water apart" {
  plan = Mason(:channel).lay(:south_east, [bridge, channel]).start_again(:walkway, 1, 1)
  network = Network.of(plan.pieces, :front)
  expect network.exits_from(lower(1)).map(link => link.to) == [lower(2), lower(0)]
  expect network.exits_from(upper(1)).map(link => link.to) == [lower(3)]
}

fn gearing(piece: Int) -> Stop { Stop { piece, deck: :gearing } }

test "an axle joins only drive, at any depth from the front, and not a flight off" {
  pieces = Mason(:axle)
    .start_again(:walkway, -1, 0)
    .start_again(:channel, 0, 1)
    .start_again(:axle, 3, 2, 6)
    .start_again(:axle, 0, -1, 1).pieces
  links = Network.of(pieces, :front).links
  expect links.map(link => (link.from, link.to))
    == [(gearing(0), gearing(3)), (gearing(3), gearing(0))]
  expect Network.of(pieces, :aside).links.is_empty()
}

test "a wheel has drive at its two sides, as high as its lower end, and apart from its water" {
  race = Piece { kind: :wheel, x: 0, y: 0, z: 0, facing: :north_east }
  for facing in Direction.all {
    for z in 0..=1 {
      network = Network.of([race, Piece { kind: :axle, x: facing.dx, y: facing.dy, z }], :front)
      is_joined = z == 0 and facing is :south_east | :north_west
      expect network.exits_from(gearing(1)).map(link => link.to)
        == if is_joined { [gearing(0)] } else { List<Stop>() }
      expect network.exits_from(lower(0)).map(link => link.to) == [upper(0)]
    }
  }
}

test "a lift has a path at its foot and its top with no way between, and drive only at its foot" {
  plan = Mason(:walkway)
    .lay(:south_east, [lift(5), walkway])
    .start_again(:axle, 1, 1)
    .start_again(:axle, 1, -1, 15)
  network = Network.of(plan.pieces, :front)
  expect network.exits_from(lower(1)).map(link => link.to) == [lower(0)]
  expect network.exits_from(upper(1)).map(link => link.to) == [lower(2)]
  expect network.exits_from(gearing(1)).map(link => link.to) == [gearing(3)]
  expect network.exits_from(gearing(4)).is_empty()
}
