import ./fixtures { feed_one, roll_until, tend_until }
import ./trip { Trip, against_the_clock, events_of }

fn time_left(trip: Trip) -> Duration { trip.curtain?.left else panic("this trip has a curtain") }

fn raced(allowed: Duration) -> Trip {
  var trip = against_the_clock(allowed)
  tend_until(edit trip, it => it.is_over())
  trip.advance(3.0, false)
  trip
}

test "the clock waits for the movers to let go, and then runs even if the brake holds the piano" {
  var trip = against_the_clock(70s)
  trip.advance(30.0, false)
  feed_one(edit trip)
  roll_until(edit trip, it => events_of(it).has(:set_off))
  expect time_left(trip) == 70s
  trip.advance(2.0, true)
  expect time_left(trip) == 68s and trip.rig.distance == 0.0
}

test "the clock runs through a crash, and the wait for three boards" {
  var trip = against_the_clock(70s)
  feed_one(edit trip)
  roll_until(edit trip, it => it.tally.crashes == 1)
  at_the_crash = time_left(trip)
  trip.advance(4.0, false)
  expect trip.rig.pose.stance == :carried and time_left(trip) == at_the_crash - 4s
  trip.advance(70.0, false)
  expect trip.is_over() and trip.has_missed_curtain() and time_left(trip) == 0s
}

test "the clock warns of its last ten seconds" {
  expect not Curtain(10s + 1us).is_close() and Curtain(10s).is_close()
}

test "arriving exactly at zero is on time, but sliding in any later isn't" {
  needed = 70s - time_left(raced(70s))
  punctual = raced(needed)
  expect punctual.is_delivered() and time_left(punctual) == 0s and events_of(punctual).has(:arrived)
  for shortfall in [1us, 100ms] {
    late = raced(needed - shortfall)
    expect late.has_arrived() and late.has_missed_curtain()
    expect not late.is_delivered() and not events_of(late).has(:arrived)
  }
}
