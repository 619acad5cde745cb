import ./street { Route }

fn Glove.work(edit self, frames: Int, edit trip: Trip) {
  for _ in 0..frames {
    trip.advance(0.02, false)
    @advance(0.02, edit trip)
  }
}

test "the glove holds on to a board until it's told to deliver it" {
  var trip = Trip(:adagio, 1), glove = Glove {}
  glove.deliver()
  glove.work(100, edit trip)
  expect trip.grip is none and trip.tally.feeds == 0
  glove.fetch()
  glove.work(100, edit trip)
  expect trip.rig.held() == some(2)
  glove.deliver()
  glove.work(100, edit trip)
  expect trip.grip is none and trip.tally.feeds == 1
}

test "the glove is quick enough to deliver a perfect piano" (route: Route, seed: u16) {
  var trip = Trip(route, seed), glove = Glove {}
  while not trip.is_over() {
    glove.fetch()
    glove.deliver()
    for nuisance in trip.nuisances() { trip.shoo(nuisance) }
    glove.work(5, edit trip)
  }

  expect trip.keys.working() == 88
}
