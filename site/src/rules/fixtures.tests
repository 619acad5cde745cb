// Helpers that the rules' tests share. Those that reach inside a Trip are in trip.tests.
import ./balance { End }
import ./boards { Board, Boards, board_count, broom, from_the_back }
import ./street { Route }
import ./trip { Trip }

// Puts a board in line at each offset, and leaves the rest by the broom.
pub fn line_of(offsets: [F64]) -> Boards {
  var boards = [Board { place: :loose, offset: broom, lane: 0.5 }; board_count]
  for id, offset in offsets { boards[id] = Board { place: :in_line, offset } }
  boards
}

// Moves the rearmost loose board to the nose, or else the foremost, if there is one.
pub fn feed_one(edit trip: Trip, from: End = :back) {
  loose = from_the_back(trip.rig.boards, :loose)
  id = (if from == :back { loose.first() } else { loose.last() }) else return
  trip.grab(id)
  trip.release(:at_the_nose)
}

// Plays a whole trip, moving a board and shooing everything away every `pace` seconds.
pub fn played(route: Route, seed: Int, pace: F64) -> Trip {
  var trip = Trip(route, seed)
  while not trip.is_over() {
    if trip.tally.seconds > 900.0 { panic("the trip is stuck") }
    feed_one(edit trip)
    for nuisance in trip.nuisances() { trip.shoo(nuisance) }
    trip.advance(pace, false)
  }

  trip
}

// Keeps the piano well supplied with boards.
pub fn tend_until(edit trip: Trip, is_done: fn(Trip) -> Bool) {
  while not is_done(trip) {
    if trip.is_over() { panic("the trip ended first") }
    feed_one(edit trip)
    trip.advance(0.05, false)
  }
}

// Leaves the piano to ittrip.
pub fn roll_until(edit trip: Trip, is_done: fn(Trip) -> Bool) {
  for _ in 0..3000 {
    if is_done(trip) { return }
    trip.advance(0.01, false)
  }

  panic("it didn't happen within thirty seconds")
}
