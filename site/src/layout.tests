import ./motion { Motion }
import ./rules/fixtures { feed_one }
import ./rules/street { Route }

// Pushes down a Presto street on an upright phone. A warning that has hung in the window for a
// whole second is tapped, this many meters too high. Gives the trip, and its top speed at a
// warning.
fn push_and_tap(seed: Int, miss: F64) -> (Trip, F64) {
  var trip = Trip(:presto, seed), top_speed = 0.0
  var ticks_shown = List.filled(trip.cars.size, 0)
  while not trip.is_over() {
    feed_one(edit trip)
    trip.advance(0.01, false, wants_push: true)
    phone = Camera(360.0, 640.0, beside_piano(trip, 0.0))
    for nuisance in trip.nuisances() {
      :door(i) = nuisance else continue
      warning = warning_spot(trip, phone, nuisance)

      // It's 47 pixels by 18, and has to be below the gauges and above the advice.
      pixel = phone.anchor + (warning - phone.focus) * phone.scale
      expect 24.0 < pixel.x < 336.0 and 155.0 < pixel.y < 495.0

      top_speed = max(top_speed, trip.rig.speed)
      ticks_shown[i] += 1
      if ticks_shown[i] <= 100 { continue }
      if nuisance_near(trip, phone, warning - Point(0.0, miss)) is some(tapped) {
        trip.shoo(tapped)
      }
    }
  }

  (trip, top_speed)
}

test "at top speed, a door's warning can be tapped for a second, and missing it costs five keys" {
  set_time_limit(2m)
  var top_speed = 0.0
  for seed in 1..=40 {
    ((tapped, speed), (missed, _)) = (push_and_tap(seed, 0.0), push_and_tap(seed, 5.0))
    expect tapped.keys.working() == 88 and missed.keys.broken() == 5 * missed.cars.size
    top_speed = max(top_speed, speed)
  }

  expect top_speed > 8.5
}

// The tips and the middle of a deck, and the bottoms of the wheels, as seen from a board's spot.
const board_parts = [(-0.46, -0.29), (0.0, -0.31), (0.46, -0.29), (-0.23, 0.02), (0.23, 0.02)]

// Checks taps all over the carried board, and on each other board that's a meter and a half away.
fn expect_taps_to_land(trip: Trip, motion: Motion) {
  carried = trip.rig.held() else return
  at = motion.drawn_spot(trip, carried)
  for (x, y) in board_parts {
    point = at + Point(1.2 * x, 1.2 * y).turned(-0.12)
    expect is_on_carried_board(trip, at, point)
  }

  for id in 0..board_count {
    if id == carried or board_spot(trip, id).distance_to(at) < 1.5 { continue }
    for x in [-0.3, 0.0, 0.3] {
      point = board_spot(trip, id) + Point(x, -0.24)
      expect not is_on_carried_board(trip, at, point)
      expect board_near(trip, point) is some(found) and found != carried
    }
  }
}

test "in every frame, a tap is for the carried board if it's on it, and not if it's on one far off" (
  route: Route,
  seed: u16,
  taps: List<(BoardId, u8)>,
) {
  frame = each(0.01, 0.02, 0.1)
  var trip = Trip(route, seed), glove = Glove()
  var motion = Motion(trip)
  for (id, frames) in taps {
    glove.tap(id, edit trip)
    for _ in 0..frames {
      trip.advance(frame, false)
      glove.advance(frame, edit trip)
      motion.advance(frame, trip, glove_spot(trip, glove))
      expect_taps_to_land(trip, motion)
    }
  }
}
