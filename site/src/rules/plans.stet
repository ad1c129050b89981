// One answer to each request. The pieces that are kept are there when the player starts, and the
// rest are the architect's sketch.
import ./mason {
  Mason, axle, bridge, cascade, channel, house, lift, stair, stair_down, tower, walkway, waterfall,
  wheel,
}

pub fn missing_flight() -> Mason {
  Mason(:walkway)
    .lay(:north_east, [stair, walkway, walkway])
    .lay(:south_east, [stair, stair, walkway, walkway, walkway])
    .lay(:south_west, [walkway, stair, stair, walkway, walkway])
    .lay(:north_west, [walkway])
    .keep_all()
    .lay(:north_west, [stair])
}

pub fn both_ways() -> Mason {
  Mason(:walkway)
    .beside(:north_west, house)
    .lay(:south_east, [walkway, stair, stair, walkway, walkway])
    .beside(:north_east, house)
    .lay(:south_west, [walkway, stair, stair, walkway, walkway])
    .keep_all()
    .lay(:north_west, [stair, walkway, walkway])
    .lay(:north_east, [stair, walkway])
}

pub fn mill() -> Mason {
  Mason(:house, x: -1, y: -7)
    .start_again(:channel, 0, 0)
    .lay(:north_east, [channel, wheel, channel, channel])
    .lay(:north_west, [channel])
    .keep_all()
    .lay(:north_west, [cascade, channel, channel])
    .lay(:south_west, [cascade, channel, channel])
    .lay(:south_east, [channel, channel])
}

pub fn triangle() -> Mason {
  Mason(:walkway)
    .lay(:south_west, [tower(5)])
    .keep_all()
    .lay(:south_east, [walkway, walkway, walkway, walkway, walkway])
    .lay(:south_west, [walkway, walkway, walkway])
}

pub fn great_fall() -> Mason {
  Mason(:channel)
    .lay(:north_east, [waterfall(5)])
    .keep_last()
    .lay(:north_west, [channel, wheel])
    .keep_last()
    .lay(:north_west, [channel, cascade, channel, channel])
    .lay(:north_east, [channel, cascade, channel, channel])
}

pub fn restless() -> Mason {
  Mason(:walkway)
    .lay(:south_east, [stair, stair, stair, stair, stair, walkway])
    .keep_all()
    .lay(:south_west, [stair, stair, stair, stair, stair, walkway])
    .lay(:north_west, [stair, walkway])
    .lay(:north_east, [stair])
}

pub fn guild() -> Mason {
  Mason(:channel)
    .lay(:north_east, [channel, wheel])
    .keep_last()
    .lay(:north_east, [channel, cascade, cascade, channel, channel])
    .lay(:north_west, [channel, cascade, wheel])
    .keep_last()
    .lay(:north_west, [channel, cascade, channel, channel])
    .lay(:south_west, [channel, wheel])
    .keep_last()
    .lay(:south_west, [channel, channel])
    .lay(:south_east, [cascade, cascade, channel])
}

pub fn belfries() -> Mason {
  Mason(:walkway)
    .lay(:south_west, [tower(4)])
    .keep_last()
    .lay(:south_east, [walkway, tower(4)])
    .keep_last()
    .lay(:south_east, [walkway, walkway])
    .beside(:north_east, house)
    .keep_last()
    .lay(:south_east, [stair, walkway, walkway])
    .beside(:north_east, house)
    .keep_last()
    .lay(:south_east, [stair, walkway])
    .beside(:north_east, house)
    .keep_last()
    .lay(:south_west, [walkway, stair, walkway, walkway, walkway, walkway, walkway])
}

// The stream is laid first, with both bridges. The stair then goes round in two parts.
pub fn knot() -> Mason {
  Mason(:channel, z: 1)
    .lay(:north_east, [channel, wheel])
    .keep_last()
    .lay(:north_east, [channel, bridge])
    .keep_last()
    .lay(:north_east, [channel, channel, channel])
    .lay(:north_west, [channel, channel, bridge])
    .keep_last()
    .lay(:north_west, [channel, wheel])
    .keep_last()
    .lay(:north_west, [cascade, channel])
    .lay(:south_west, [channel, cascade, cascade, channel, channel])
    .lay(:south_east, [channel, cascade, channel, channel])
    .start_again(:walkway, -1, -4)
    .lay(:north_west, [walkway, walkway])
    .lay(:north_east, [walkway, walkway])
    .start_again(:walkway, -3, -9, 1)
    .beside(:south_west, stair_down)
    .beside(:north_east, house)
    .keep_last()
    .lay(:south_east, [walkway, stair, stair, walkway, walkway])
    .beside(:north_east, house)
    .keep_last()
    .lay(:south_east, [walkway, walkway])
    .lay(:south_west, [walkway, stair, stair, walkway, walkway, walkway, walkway])
    .lay(:north_west, [stair])
}

// The lift's foot is two storeys above the axles that seem to reach it.
pub fn granary() -> Mason {
  Mason(:channel)
    .lay(:north_east, [channel, wheel])
    .keep_last()
    .lay(:north_east, [channel, cascade, cascade, channel])
    .lay(:north_west, [cascade, channel, cascade, channel, channel])
    .lay(:south_west, [channel, cascade, channel, channel])
    .lay(:south_east, [channel, channel])
    .start_again(:axle, 1, -2, -1)
    .lay(:south_east, [axle, axle, axle])
    .lay(:north_east, [axle, axle, axle])
    .lay(:south_east, [axle, axle])
    .start_again(:lift, 9, -3, 5)
    .keep_last()
}

pub fn doctor() -> Mason {
  Mason(:channel, x: 1)
    .lay(:north_west, [channel, channel, wheel])
    .keep_last()
    .lay(:north_west, [cascade, channel])
    .lay(:north_east, [cascade, channel, cascade, channel, channel])
    .lay(:south_east, [channel, cascade, channel])
    .lay(:south_west, [cascade, channel])
    .start_again(:axle, -2, 1, -1)
    .lay(:south_west, [axle])
    .lay(:south_east, List.filled(9, axle))
    .start_again(:lift, 9, 3, 2)
    .keep_last()
    .go_up()
    .lay(:south_east, [walkway, stair_down, stair_down, walkway])
    .beside(:north_east, house)
    .keep_last()
    .lay(:south_east, [stair_down, stair_down, walkway])
    .beside(:north_east, house)
    .keep_last()
    .lay(:south_west, [stair_down, walkway])
    .lay(:north_west, [walkway, stair_down, walkway, walkway])
}

// The given axles make one works of both lifts, so the stream has to turn a second wheel.
pub fn almshouses() -> Mason {
  Mason(:axle, x: -7, y: -3)
    .lay(:south_west, [axle, axle, axle])
    .lay(:south_east, List.filled(6, axle))
    .start_again(:lift, 0, 0)
    .keep_all()
    .go_up()
    .lay(:north_west, [walkway, walkway, lift(4)])
    .keep_last()
    .lay(:south_east, [walkway, stair_down, walkway])
    .beside(:north_east, house)
    .keep_last()
    .lay(:south_east, [stair_down, stair_down, walkway, walkway])
    .beside(:north_east, house)
    .keep_last()
    .lay(:south_east, [stair_down, stair_down, walkway, walkway])
    .beside(:north_east, house)
    .keep_last()
    .lay(:south_west, [stair_down, stair_down, walkway, stair_down, walkway])
    .lay(:north_west, [stair_down, walkway])
    .start_again(:channel, 0, 4, 1)
    .lay(:north_west, [channel, wheel])
    .keep_last()
    .lay(:north_west, [cascade, cascade, channel, wheel, channel, channel])
    .lay(:south_west, [channel, cascade, channel])
    .lay(:south_east, [cascade, channel, cascade, channel, channel])
    .lay(:north_east, [cascade, channel, cascade, channel, channel])
    .start_again(:axle, -2, 3)
    .lay(:north_east, [axle, axle])
    .start_again(:axle, -6, 3, -3)
    .lay(:north_east, [axle, axle, axle])
}
