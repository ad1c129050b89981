import ./mason { Mason, channel, stair, walkway }
import ./samples { penrose_stair }

fn loose_in(pieces: [Piece]) -> List<End> { loose_ends(pieces, Network.of(pieces, :front)) }

test "there's a site at each loose end that the tool fits" {
  pieces = Mason(:walkway).lay(:north_east, [stair]).pieces
  expect sites(Town.of(pieces), loose_in(pieces), walkway).size == 4
  expect sites(Town.of(pieces), loose_in(pieces), channel).is_empty()
}

test "the piece that closes a loop meets two ends" {
  whole = penrose_stair()
  expect meeting_ends(whole[9], loose_in(whole[..9])).size == 2
}

test "a near miss says how far the piece is from meeting" {
  for (z, expected) in [(0, none), (1, some(-1)), (-2, some(2)), (3, none)] {
    pieces = Mason(:walkway).start_again(:walkway, 1, 0, z).pieces
    expect near_miss(pieces[1], loose_in(pieces)) == expected
  }
}

test "each side of a lift's foot has one site, for an axle or for another lift" {
  pieces = Mason(:lift).pieces
  offered = [Tool { kind: :axle }, Tool { kind: :lift }, Tool { kind: :lift, slope: :down }].map(
    tool => {
      sites(Town.of(pieces), loose_in(pieces), tool).map(site => Int(site.piece.z))
    }
  )

  expect offered[0] == [0, 0, 0, 0]
  expect offered[1] == [0, 0, 0, 0, 12, 12, 12, 12]
  expect offered[2] == [-12, -12, -12, -12, 0, 0, 0, 0]
}
