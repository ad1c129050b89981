// The town that's standing when the page is first opened.
import ./mason { Mason, bridge, cascade, channel, house, stair, walkway, waterfall, wheel }
import ./piece { Piece }
import ./tool { Tool }

pub fn old_town() -> List<Piece> {
  mill_stream().pieces + great_stair().pieces + belfry().pieces
}

fn mill_stream() -> Mason {
  Mason(:channel, x: 0, y: -1)
    .lay(:north_east, [cascade, channel, bridge, channel, channel])
    .lay(:north_west, [wheel, channel, channel, cascade, channel, waterfall(5)])
}

fn great_stair() -> Mason {
  Mason(:house, x: -1, y: -4, z: -1)
    .start_again(:walkway, 1, -4, -1)
    .lay(:south_east, [walkway, walkway, walkway])
    .lay(:south_east, [stair, stair, walkway])
    .beside(:north_east, house)
    .lay(:south_east, [stair, walkway, walkway])
    .lay(:south_west, [walkway, stair, stair, walkway, walkway, walkway])
    .lay(:north_west, [stair, stair, walkway])
    .beside(:north_west, house)
    .lay(:north_east, [stair, stair])
}

// A Penrose triangle, whose tower stands beside the great stair.
fn belfry() -> Mason {
  Mason(:walkway, x: 11, y: -5, z: 14)
    .beside(:north_west, Tool { kind: :tower, slope: :down })
    .lay(:south_east, [walkway])
    .beside(:north_east, house)
    .lay(:south_east, [walkway, walkway])
    .lay(:south_west, [walkway, walkway, walkway])
}
