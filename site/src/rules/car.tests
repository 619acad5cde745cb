import ./fixtures { feed_one, tend_until }
import ./street { Route }
import ./trip { Trip, under_way, with_cars }

test "a door that's left open costs five keys, and one that's slammed costs none" {
  var trip = with_cars(under_way(), [Car { at: 12.0 }, Car { at: 30.0 }])
  trip.shoo(:door(0))  // This is too early to count.
  tend_until(edit trip, it => it.rig.distance > 13.0)
  expect trip.cars[0].door == :torn_off and trip.keys.working() == 83
  tend_until(edit trip, it => it.nuisances() == [:door(1)])
  trip.shoo(:door(1))
  tend_until(edit trip, it => it.rig.distance > 35.0)
  expect trip.cars[1].door == :slammed and trip.keys.working() == 83
}

test "a door takes a quarter of a second to swing open, and as long to slam" {
  var car = Car { at: 10.0 }, swings = List<F64>()
  for step in 0..7 {
    if step == 4 { car.door = :slammed }
    expect not car.advance(0.125, 3.0 + F64(step), 2.0)
    swings.push(car.swing)
  }

  expect swings == [0.0, 0.5, 1.0, 1.0, 0.5, 0.0, 0.0]
}

test "a door is open for a second at any speed, even if the push begins just as it opens" {
  for tenths in 0..=150 {
    var car = Car { at: 30.0 }, front = 0.0, speed = F64(tenths) / 10.0
    while car.door != :open {
      front += 0.01 * max(speed, 1.0)
      _ = car.advance(0.01, front, speed)
    }

    // This is a push on a hill that stays as steep as any street gets.
    for _ in 0..100 {
      speed += 0.01 * (9.8 * (0.32).sin() + 2.5 - 0.55 * speed)
      front += 0.01 * speed
      expect not car.advance(0.01, front, speed)
    }
  }
}

test "a door that's slammed a second after it opens is never hit, pushing or not" (
  route: Route,
  seed: u16,
  rest: u8,
) {
  var trip = Trip(route, seed), tick = 0
  var ticks_open = List.filled(trip.cars.size, 0)
  while not trip.is_over() {
    feed_one(edit trip)
    trip.advance(0.01, false, wants_push: tick % 400 >= Int(rest))
    for i, car in copy trip.cars {
      if car.door == :open { ticks_open[i] += 1 }
      if ticks_open[i] > 100 { trip.shoo(:door(i)) }
    }

    tick += 1
  }

  expect trip.has_arrived() and trip.cars.all(car => car.door == :slammed)
}
