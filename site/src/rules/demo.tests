test "the title card's trip opens on its first hill, and arrives without a scratch" {
  var trip = trip_in_progress(), glove = Glove()
  expect (trip.rig.distance - 16.100261506).abs() < 1e-8 and trip.tally.feeds == 6
  while not trip.is_over() {
    trip.advance(0.02, false)
    play(edit glove, edit trip)
    glove.advance(0.02, edit trip)
  }

  expect (trip.rig.distance - 180.032982555).abs() < 1e-8 and trip.tally.feeds == 55
  expect trip.keys.working() == 88
}
