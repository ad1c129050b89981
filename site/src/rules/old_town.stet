// The town that's standing when the page is first opened.
import ./mason { Mason, cascade, channel, house, stair, walkway, wheel }
import ./piece { Piece }
import ./tool { Tool }

pub fn old_town() -> List<Piece> {
  Mason(:walkway)
    .beside(:north_west, house)
    .lay(:south_east, [stair, stair, walkway])
    .beside(:north_east, house)
    .lay(:south_east, [stair, walkway, walkway])
    .lay(:south_west, [stair, stair, walkway, stair, walkway, walkway])
    .lay(:north_west, [stair, stair, walkway])
    .beside(:north_west, house)
    .lay(:north_east, [stair, walkway])
    .start_again(:channel, 9, -2)
    .lay(:north_east, [channel, wheel, channel])
    .lay(:north_west, [cascade, channel])
    .lay(:north_east, [cascade, channel])
    .lay(:north_west, [
      channel,
      channel,
      Tool { kind: :waterfall, slope: :down, storeys: 4 },
    ]).pieces
}
