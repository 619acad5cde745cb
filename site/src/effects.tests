test "each key that breaks is seen to fly off, and the air soon clears" {
  var trip = Trip(:adagio, 1), effects = Effects()
  trip.grab(0)
  trip.release(:at_the_nose)
  trip.advance(10.0, false)
  for event in trip.take_events() { effects.show(event, trip) }
  expect effects.particles.count(particle => particle.debris is :key(_)) == 7
  expect effects.shake > 0.0

  effects.advance(2.0, trip)
  expect effects.particles.is_empty() and effects.shake == 0.0
}
