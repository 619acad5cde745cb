// The trip that plays by itself behind the title card.
import ./glove { Glove }
import ./trip { Trip }

// Makes the moves that a good player would.
pub fn play(edit glove: Glove, edit trip: Trip) {
  glove.snatch(edit trip)
  glove.feed()
  for i, car in copy trip.cars {
    if car.at - trip.rig.distance < 4.0 { trip.shoo(:door(i)) }
  }
}

// Gives a trip that has got as far as its first hill.
pub fn trip_in_progress() -> Trip {
  var trip = Trip(:allegro, 7), glove = Glove()
  while trip.rig.distance < 16.0 {
    play(edit glove, edit trip)
    glove.advance(0.05, edit trip)
    trip.advance(0.05, false)
  }

  _ = trip.take_events()
  trip
}
