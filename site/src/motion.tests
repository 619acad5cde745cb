import ./rules/fixtures { feed_one }
import ./rules/street { Route }

// How far above the road the lower corner of the piano's base is drawn.
fn Motion.low_corner(self, trip: Trip) -> F64 {
  pose = trip.rig.pose
  dips = [-1.5, 1.5].map(corner => Point(corner - pose.pivot, 0.0).turned(pose.angle()).y)
  0.3 + @hoist - max(dips[0], dips[1])
}

// Plays for forty seconds, feeding a board every `pace` hundredths of a second. Gives the height of
// the piano's low corner a moment after each crash.
fn landings(take trip: Trip, pace: Int) -> List<F64> {
  var motion = Motion(trip), heights = List<F64>(), ticks_down = 0
  for tick in 0..4000 {
    if tick % pace == 0 { feed_one(edit trip) }
    trip.advance(0.01, false)
    motion.advance(0.01, trip, none)
    ticks_down = if trip.rig.pose.stance == :grounded { ticks_down + 1 } else { 0 }
    if ticks_down == 15 { heights.push(motion.low_corner(trip)) }
  }

  heights
}

test "a leaning piano that loses its last board to a drain is seen to hit the road" {
  heights = landings(Trip(:adagio, 30), 260)
  expect heights.last() is some(height) and height.abs() < 0.03
}

test "however it crashes, the piano's low corner is drawn on the road" (
  route: Route,
  seed: u16,
  delay: u8,
) {
  for height in landings(Trip(route, seed), 200 + Int(delay)) { expect height.abs() < 0.03 }
}
