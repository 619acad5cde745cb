import ./fixtures { feed_one, roll_until, tend_until }
import ./trip { center_felt, events_of, under_way, with_cats }

test "a cat that's ignored rides along, and sways the balance until it's shooed" {
  var trip = with_cats(under_way(), [Cat(13.0)])
  tend_until(edit trip, it => it.cats[0].mood == :sitting)
  expect center_felt(trip) == 0.0
  tend_until(edit trip, it => center_felt(it) > 0.25)
  tend_until(edit trip, it => center_felt(it) < -0.25)
  trip.shoo(:cat(0))
  expect center_felt(trip) == 0.0 and trip.nuisances().is_empty()
}

test "a cat on the lid moves the center of mass a quarter of the way to it" (mood: Mood) {
  cat = Cat { home: 0.0, at: 11.0, mood, height: lid_height }
  expect cat.pull_on(10.0) == if mood == :riding { 0.25 } else { 0.0 }
  expect cat.pull_on(11.5) == if mood == :riding { -0.125 } else { 0.0 }
}

test "a cat that jumps from the end of a long queue weighs nothing until it lands" {
  var trip = with_cats(under_way(), [Cat(4.5)])
  feed_one(edit trip)
  feed_one(edit trip)
  for _ in 0..100 {
    trip.advance(0.01, false)
    if trip.cats[0].at > trip.rig.distance + 1.5 { expect trip.center_of_mass() == 0.0 }
  }

  expect trip.center_of_mass() > 0.0
}

test "a cat jumps clear of the foremost board, even if the queue has a gap" {
  var trip = under_way()
  feed_one(edit trip)
  feed_one(edit trip)
  trip.grab(1)
  trip = with_cats(trip, [Cat(trip.rig.distance + trip.rig.boards[2].front() + 1.0)])
  trip.advance(0.01, false)
  expect trip.rig.held() == some(1) and trip.cats[0].mood == :riding
}

test "a cat's leap only rises, and ends on the lid, however long the queue is" {
  var trip = with_cats(under_way(), [Cat(5.5)])
  for _ in 0..each(0..3) { feed_one(edit trip) }
  roll_until(edit trip, it => it.cats[0].mood == :riding)
  for _ in 0..100 {
    height = trip.cats[0].height
    trip.advance(0.01, false)
    expect trip.cats[0].height >= height
  }

  expect trip.cats[0].height == 2.55 and (trip.cats[0].at - trip.rig.distance).abs() < 1.5
}

test "a cat's jump tips a piano that has little to spare, and the jolt then dies away" {
  var calm = under_way()
  roll_until(edit calm, it => it.rig.boards[0].front() < 0.45)
  var startled = with_cats(calm, [Cat(calm.rig.distance + 2.0)])
  calm.advance(0.02, false)
  startled.advance(0.02, false)
  expect calm.rig.pose.stance == :level and startled.rig.pose.stance == :tipping
  startled.advance(0.4, false)
  expect startled.rig.pose.stance == :level and events_of(startled) == [:cat_jumped]
}

test "a second cat chases the first off the lid" {
  var trip = with_cats(under_way(), [Cat(13.0), Cat(25.0)])
  tend_until(edit trip, it => it.cats[1].mood == :riding)
  expect trip.nuisances() == [:cat(1)]
}

test "a cat that's shooed jumps down, and runs back up the sidewalk" {
  var trip = with_cats(under_way(), [Cat(13.0)])
  tend_until(edit trip, it => it.center_of_mass() > 0.0)
  at = trip.cats[0].at
  trip.shoo(:cat(0))
  expect events_of(trip).last() == some(:shooed(:cat(0)))
  trip.advance(1.0, false)
  expect trip.cats[0].height == 0.0 and trip.cats[0].at < at - 3.0
  expect trip.cats[0].lane.is_near(-1.15, 1e-9)
}

test "a cat stays on the lid while a pushed piano slides to a stop at the hall" {
  var trip = with_cats(under_way(), [Cat(101.0)])
  while not trip.is_over() {
    feed_one(edit trip)
    trip.advance(0.01, false, wants_push: true)
  }

  offset = trip.cats[0].at - trip.rig.distance
  trip.advance(2.0, false)
  expect trip.rig.distance > 121.5 and (trip.cats[0].at - trip.rig.distance - offset).abs() < 1e-9
}
