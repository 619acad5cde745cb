// Tests of a trip as a whole. Cats, doors, the brake and the clock have theirs in cat.tests,
// car.tests, brake.tests and curtain.tests, which share the `pub` helpers here.
import ./boards { Board }
import ./fixtures { feed_one, played, roll_until, tend_until }

// Starts a trip down a street that has no hazards.
pub fn under_way() -> Trip {
  var trip = Trip { ..Trip(:adagio, 1), drains: [], cats: [], cars: [] }
  feed_one(edit trip)
  trip.advance(0.5, false)
  _ = trip.take_events()
  trip
}

// Sets out down a street that has no hazards, with the movers still waiting for a board.
pub fn against_the_clock(allowed: Duration) -> Trip {
  Trip { ..Trip.down(Street(:adagio, 1), Keys(), Curtain(allowed)), drains: [], cats: [], cars: [] }
}

pub fn with_cats(trip: Trip, take cats: List<Cat>) -> Trip { Trip { ..trip, cats } }

pub fn with_cars(trip: Trip, take cars: List<Car>) -> Trip { Trip { ..trip, cars } }

// Unlike `take_events`, this leaves them where they are.
pub fn events_of(trip: Trip) -> List<Event> { trip.events }

// The center of mass that the rig is told of.
pub fn center_felt(trip: Trip) -> F64 { trip.conditions().center }

// From start to finish

test "a quick player arrives without a crash" (seed: u16) {
  trip = played(:adagio, seed, 0.5)
  expect trip.has_arrived() and trip.tally.crashes == 0 and trip.keys.working() == 88
}

test "a slow player's trip still ends, and each broken key is reported once" (
  route: Route,
  seed: u16,
) {
  var trip = played(route, seed, 4.0)
  reported =
    trip.take_events().filter_map(event => if event is :key_broke(key) { some(key) } else { none })
  expect trip.keys.broken() > 20 and reported.size == trip.keys.broken()
  expect Set.of(reported).size == reported.size and reported.all(key => not trip.keys.works(key))
}

// People have links to these streets, so the figures must stay as they were before there were
// tours.
test "a street from a link plays as it always has" {
  for (route, working, crashes, seconds, distance) in [
    (Route.adagio, 88, 0, 56.53, 120.244331129),
    (:allegro, 56, 4, 87.34, 180.257357217),
    (:presto, 38, 5, 110.5, 240.261910655),
  ] {
    trip = played(route, 42, 2.0)
    expect trip.keys.working() == working and trip.tally.crashes == crashes
    expect (trip.tally.seconds - seconds).abs() < 1e-8
    expect (trip.rig.distance - distance).abs() < 1e-8
  }
}

test "a trip goes the same way at any frame rate" {
  var distances = List<F64>()
  for rate in [10, 60, 144, 500] {
    var trip = under_way()
    for _ in 0..4 * rate { trip.advance(1.0 / F64(rate), false) }
    expect (trip.tally.seconds - under_way().tally.seconds).is_near(4.0, 1e-9)
    distances.push(trip.rig.distance)
  }

  expect distances.all(distance => (distance - distances[0]).abs() < 0.02)
}

test "once the trip is over, the piano stops and the count is final" {
  var trip = played(:adagio, 1, 0.5)
  (tally, working) = (trip.tally, trip.keys.working())
  feed_one(edit trip)
  trip.advance(20.0, false)
  expect trip.rig.speed == 0.0 and trip.rig.distance < 122.0
  expect trip.tally == tally and trip.keys.working() == working
}

test "a trip ends when its last key breaks, and a board that's in hand falls" {
  var trip = under_way()
  for _ in 0..86 { _ = trip.keys.break_near(0) }
  trip.grab(1)
  expect not trip.is_over() and trip.rig.held() == some(1)
  roll_until(edit trip, it => it.tally.crashes == 1)
  expect trip.is_over() and not trip.has_arrived() and trip.rig.held() is none
  expect trip.events.count(event => event is :key_broke(_)) == 2
}

test "a piano that loses its last key and skids to the hall is delivered, except on a tour" {
  for start in [under_way(), against_the_clock(70s)] {
    var trip = with_cars(start, [Car { at: 121.4 }])
    for _ in 0..83 { _ = trip.keys.break_near(0) }
    tend_until(edit trip, it => it.is_over())
    trip.advance(3.0, false)
    expect trip.has_arrived() and trip.keys.working() == 0
    expect trip.is_delivered() == (trip.curtain is none)
  }
}

// Moving boards

test "a board that's tugged stays under the piano until it slips out by itself" {
  var trip = under_way()
  trip.grab(3)
  while trip.rig.held() is none { trip.advance(0.01, false) }
  expect -1.51 < trip.rig.boards[3].front() <= -1.5
}

test "letting go of a stuck board feeds nothing" {
  var trip = under_way()
  before = trip.rig
  trip.grab(3)
  trip.release(:at_the_nose)
  expect trip.rig == before and trip.tally.feeds == 1 and trip.grip is none
}

test "a loose board that's put back is as it was, and one from the line veers clear" {
  var trip = Trip(:adagio, 1)
  for id in [0, 3] {
    trip.grab(id)
    trip.release(:where_it_was)
  }

  trip.advance(1.0, false)
  expect trip.rig.boards[0] == Rig().boards[0] and trip.tally.feeds == 0
  expect trip.rig.boards[3].place == :loose and trip.rig.boards[3].lane.is_near(0.36, 1e-9)
}

test "catching a teetering piano counts as one close call" {
  var trip = under_way()
  while not trip.rig.pose.is_teetering() { trip.advance(0.01, false) }
  feed_one(edit trip)
  trip.advance(1.0, false)
  expect trip.tally.saves == 1 and trip.tally.crashes == 0 and trip.events.has(:saved)
}

test "a board that's fed saves a teetering piano, even if the queue was shuffled earlier" {
  var trip = under_way()
  for turn in 0..7 {
    trip.grab(1 + turn % 2)
    trip.release(:at_the_nose)
  }

  roll_until(edit trip, it => it.rig.pose.is_teetering())
  feed_one(edit trip)
  trip.advance(1.0, false)
  expect trip.tally.crashes == 0 and trip.tally.saves == 1
}

// Drains and jolts

// Gives the meters a second squared by which the piano suddenly slows when something happens.
fn Trip.jolt_from(edit self, has_happened: fn(Trip) -> Bool) -> F64 {
  var before = 0.0
  while not has_happened(self) {
    if @tally.crashes > 0 { panic("the piano crashed first") }
    before = @slowing_in_a_step()
  }

  @slowing_in_a_step() - before
}

fn Trip.slowing_in_a_step(edit self) -> F64 {
  speed = @rig.speed
  @advance(0.01, false)
  (speed - @rig.speed) / 0.01
}

test "a drain snags only the first board to reach it, and the piano lurches" {
  var trip = Trip { ..under_way(), drains: [Drain { at: 2.0 }] }
  while trip.drains[0].is_raised { trip.advance(0.01, false) }
  before = trip.rig.balance
  trip.advance(0.01, false)
  expect trip.rig.balance > before + 0.45
  trip.advance(3.0, false)
  expect trip.take_events().count(event => event is :snagged(_)) == 1
}

test "a drain that snags a board in the queue doesn't jolt the piano" {
  var trip = under_way()
  feed_one(edit trip)
  feed_one(edit trip)
  trip.drains.push(Drain { at: trip.rig.distance + 3.3 })
  expect trip.jolt_from(it => not it.drains[0].is_raised).abs() < 0.05
}

// On this street, the piano is leaning backward when a drain takes its last board.
test "a slow player's piano never rolls on with nothing under it" {
  var trip = Trip(:allegro, 129)
  for tick in 0..1400 {
    if tick % 260 == 0 { feed_one(edit trip) }
    trip.advance(0.01, false)
    if trip.rig.is_rolling() { expect trip.rig.boards.any(board => board.is_under()) }
  }

  expect trip.take_events().has(:crashed(:back))
}

test "a cat jolts the piano harder than a drain does, and a door hardest of all" {
  var snagged = Trip { ..under_way(), drains: [Drain { at: 2.0 }] }
  var boarded = with_cats(under_way(), [Cat(4.0)])
  var doored = with_cars(under_way(), [Car { at: 3.0 }])
  expect (snagged.jolt_from(it => not it.drains[0].is_raised) - 4.5).abs() < 0.05
  expect (boarded.jolt_from(it => it.events.has(:cat_jumped)) - 6.0).abs() < 0.05
  expect (doored.jolt_from(it => it.tally.doors_hit == 1) - 12.0).abs() < 0.05
}

// Crashes, and the keys that break

// Lets a piano crash once, on a street that has no hazards. To drop it on its tail, a drain takes
// the board that it's teetering on, just as another is fed under its nose.
fn crashed_on(end: End, seed: Int) -> Trip {
  var trip = Trip { ..under_way(), rng: random.new(seed) }
  roll_until(edit trip, it => it.rig.pose.is_teetering())
  if end == :back {
    trip.drains.push(Drain { at: trip.rig.distance + trip.rig.pose.pivot - 0.3 })
    feed_one(edit trip)
  }

  roll_until(edit trip, it => it.tally.crashes == 1)
  trip
}

// The share of the broken keys that are in the upper half of the keyboard, which is at the front.
fn treble_share(trips: [Trip]) -> F64 {
  treble = List.filled_by(44, i => 44 + i)
  in_treble = trips.sum(trip => treble.count(key => not trip.keys.works(key)))
  F64(in_treble) / F64(trips.sum(trip => trip.keys.broken()))
}

test "a crash at walking pace breaks seven keys" {
  var trip = under_way()
  trip.advance(8.0, false)
  expect trip.tally.crashes == 1 and trip.keys.working() == 81
  expect trip.take_events().first() == some(:crashed(:front))
}

test "a crash on a hill breaks two more keys for each meter a second" {
  var trip = Trip { ..Trip(:presto, 1), drains: [], cats: [], cars: [] }
  tend_until(edit trip, it => it.rig.distance > 10.0)
  roll_until(edit trip, it => it.tally.crashes == 1)
  expect (trip.rig.speed - 4.0).abs() < 0.25 and trip.keys.broken() == 11
}

// Wet boards, drains and jolts make a real fall quicker than one on a clear road.
test "in play, there's about 0.7 seconds between a tip and a crash" {
  var falls = List<Int>()
  for seed in 1..=20 {
    var trip = Trip(:presto, seed), tick = 0, ticks_tipping = 0
    while not trip.is_over() {
      if tick % 200 == 0 { feed_one(edit trip) }
      trip.advance(0.01, false)
      if trip.rig.pose.stance == :grounded and ticks_tipping > 0 { falls.push(ticks_tipping) }
      ticks_tipping = if trip.rig.pose.stance == :tipping { ticks_tipping + 1 } else { 0 }
      tick += 1
    }
  }

  expect 60 <= falls.sorted()[falls.size / 2] <= 80
}

test "three in four of the keys that a crash breaks are at the end that hit the road" {
  for (end, share) in [(End.front, 0.75), (:back, 0.25)] {
    trips = List.filled_by(100, seed => crashed_on(end, seed))
    expect trips.all(trip => trip.events.has(:crashed(end)))
    expect (treble_share(trips) - share).abs() < 0.05
  }
}

test "three in four of the keys that a door breaks are at the front" {
  trips = List.filled_by(100, seed => {
    var trip = Trip { ..under_way(), cars: [Car { at: 2.0 }], rng: random.new(seed) }
    roll_until(edit trip, it => it.tally.doors_hit == 1)
    trip
  })

  expect (treble_share(trips) - 0.75).abs() < 0.05
}

// Generated moves

// The narrowest window shows the road from the broom to six meters ahead.
fn is_in_view(board: Board) -> Bool { -4.5 <= board.offset <= 6.0 and 0.0 <= board.lane <= 1.0 }

type Move =
  | grab(BoardId)
  | feed
  | drop(offset: i8, lane: i8)
  | put_back
  | shoo_cat(i8)
  | shoo_door(i8)
  | wait(hundredths: u8, wants_brake: Bool)
  | tend(meters: u8)
  | push(twentieths: u8, is_tended: Bool)

fn Trip.play(edit self, move: Move) {
  match move {
    :grab(id) => @grab(id)
    :feed => @release(:at_the_nose)
    :drop(offset, lane) => @release(:on_the_road(F64(offset) / 4.0, F64(lane) / 4.0))
    :put_back => @release(:where_it_was)
    :shoo_cat(i) => @shoo(:cat(i))
    :shoo_door(i) => @shoo(:door(i))
    :wait(hundredths, wants_brake) => @advance(F64(hundredths) / 100.0, wants_brake)
    :push(twentieths, is_tended) => for _ in 0..Int(twentieths) {
      if is_tended { feed_one(edit self) }
      @advance(0.05, false, wants_push: true)
    }
    :tend(meters) => {
      goal = @rig.distance + F64(meters % 32)
      tend_until(edit self, it => it.is_over() or it.rig.distance >= goal)
    }
  }
}

test "in whatever order the boards are fed, they all stay in view" (turns: List<(BoardId, u8)>) {
  var trip = under_way()
  for (id, hundredths) in turns {
    trip.grab(id)
    trip.release(:at_the_nose)
    expect trip.rig.boards.all(is_in_view)
    trip.advance(F64(hundredths % 32) / 100.0, false)
  }
}

// The claims don't cover a panic, and a NaN would satisfy most of them by never tipping the piano.
test "whatever a player does, no board is left behind, and the trip can still be finished" (
  route: Route,
  seed: u16,
  moves: List<Move>,
) {
  var trip = Trip(route, seed)
  top_speed = if moves.any(move => move is :push(_, _)) { 9.5 } else { 5.0 }
  for move in moves {
    distance = trip.rig.distance
    trip.play(move)
    expect trip.rig.distance >= distance and 0.0 <= trip.rig.speed < top_speed
    expect trip.rig.balance.abs() < 3.0 and trip.center_of_mass().abs() < 0.4
    for board in trip.rig.boards { expect is_in_view(board) }

    // No cat is ever run over.
    for cat in trip.cats {
      if cat.mood is :strolling | :sitting { expect cat.at > trip.rig.distance + 1.5 }
    }
  }

  tend_until(edit trip, it => it.is_over())
  expect trip.events.count(event => event is :crashed(_)) == trip.tally.crashes
  expect trip.events.count(event => event is :hit_door(_)) == trip.tally.doors_hit
  expect trip.events.count(event => event is :key_broke(_)) == trip.keys.broken()
  expect trip.events.count(event => event is :saved) == trip.tally.saves
  expect trip.events.count(event => event is :fed) == trip.tally.feeds
  expect trip.events.count(event => event is :arrived) == if trip.has_arrived() { 1 } else { 0 }
}
