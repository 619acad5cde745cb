import ./boards { Board }
import ./cat { Mood, lid_height }
import ./fixtures { feed_one }

// Plays a whole trip, moving a board and shooing everything away every `pace` seconds.
fn played(route: Route, seed: Int, pace: F64) -> Trip {
  var trip = Trip(route, seed)
  while not trip.is_over() {
    if trip.tally.seconds > 900.0 { panic("the trip is stuck") }
    feed_one(edit trip)
    for nuisance in trip.nuisances() { trip.shoo(nuisance) }
    trip.advance(pace, false)
  }

  trip
}

// Starts a trip down a street that has no hazards.
fn under_way() -> Trip {
  var trip = Trip { ..Trip(:adagio, 1), drains: [], cats: [], cars: [] }
  feed_one(edit trip)
  trip.advance(0.5, false)
  _ = trip.take_events()
  trip
}

test "a quick player arrives without a crash" (seed: u16) {
  trip = played(:adagio, seed, 0.5)
  expect trip.has_arrived() and trip.tally.crashes == 0 and trip.keys.working() == 88
}

test "a slow player's trip still ends, and each broken key is reported once" (
  route: Route,
  seed: u16,
) {
  var trip = played(route, seed, 4.0)
  reported =
    trip.take_events().filter_map(event => if event is :key_broke(key) { some(key) } else { none })
  expect trip.keys.broken() > 20 and reported.size == trip.keys.broken()
  expect Set.of(reported).size == reported.size and reported.all(key => not trip.keys.works(key))
}

// People have links to these streets, so the figures must stay as they were before there were
// tours.
test "a street from a link plays as it always has" {
  for (route, working, crashes, seconds, distance) in [
    (Route.adagio, 88, 0, 56.53, 120.244331129),
    (:allegro, 56, 4, 87.34, 180.257357217),
    (:presto, 38, 5, 110.5, 240.261910655),
  ] {
    trip = played(route, 42, 2.0)
    expect trip.keys.working() == working and trip.tally.crashes == crashes
    expect (trip.tally.seconds - seconds).abs() < 1e-8
    expect (trip.rig.distance - distance).abs() < 1e-8
  }
}

test "a crash at walking pace breaks seven keys" {
  var trip = under_way()
  trip.advance(8.0, false)
  expect trip.tally.crashes == 1 and trip.keys.working() == 81
  expect trip.take_events().first() == some(:crashed(:front))
}

test "a board that's tugged stays under the piano until it slips out by itself" {
  var trip = under_way()
  trip.grab(3)
  while trip.rig.held() is none { trip.advance(0.01, false) }
  expect -1.51 < trip.rig.boards[3].front() <= -1.5
}

test "catching a teetering piano counts as one close call" {
  var trip = under_way()
  while not trip.rig.pose.is_teetering() { trip.advance(0.01, false) }
  feed_one(edit trip)
  trip.advance(1.0, false)
  expect trip.tally.saves == 1 and trip.tally.crashes == 0 and trip.events.has(:saved)
}

// On this street, the piano is leaning backward when a drain takes its last board.
test "a slow player's piano never rolls on with nothing under it" {
  var trip = Trip(:allegro, 129)
  for tick in 0..1400 {
    if tick % 260 == 0 { feed_one(edit trip) }
    trip.advance(0.01, false)
    if trip.rig.is_rolling() { expect trip.rig.boards.any(board => board.is_under()) }
  }

  expect trip.take_events().has(:crashed(:back))
}

test "letting go of a stuck board feeds nothing" {
  var trip = under_way()
  before = trip.rig
  trip.grab(3)
  trip.release(:at_the_nose)
  expect trip.rig == before and trip.tally.feeds == 1 and trip.grip is none
}

test "a loose board that's put back is as it was, and one from the line veers clear" {
  var trip = Trip(:adagio, 1)
  for id in [0, 3] {
    trip.grab(id)
    trip.release(:where_it_was)
  }

  trip.advance(1.0, false)
  expect trip.rig.boards[0] == Rig().boards[0] and trip.tally.feeds == 0
  expect trip.rig.boards[3].place == :loose and trip.rig.boards[3].lane.is_near(0.36, 1e-9)
}

test "a drain snags only the first board to reach it, and the piano lurches" {
  var trip = Trip { ..under_way(), drains: [Drain { at: 2.0 }] }
  while trip.drains[0].is_raised { trip.advance(0.01, false) }
  before = trip.rig.balance
  trip.advance(0.01, false)
  expect trip.rig.balance > before + 0.45
  trip.advance(3.0, false)
  expect trip.take_events().count(event => event is :snagged(_)) == 1
}

test "the brake gives out after three seconds, and is back five seconds later" {
  var brake = Brake()
  brake.advance(2.9, true)
  expect brake.is_on and not brake.is_overheated
  brake.advance(0.2, true)
  brake.advance(4.9, true)
  expect not brake.is_on and brake.is_overheated
  brake.advance(0.2, true)
  brake.advance(0.1, true)
  expect brake.is_on
}

test "once the trip is over, the piano stops and the count is final" {
  var trip = played(:adagio, 1, 0.5)
  (tally, working) = (trip.tally, trip.keys.working())
  feed_one(edit trip)
  trip.advance(20.0, false)
  expect trip.rig.speed == 0.0 and trip.rig.distance < 122.0
  expect trip.tally == tally and trip.keys.working() == working
}

// Keeps the piano well supplied with boards.
fn Trip.tend_until(edit self, is_done: fn(Trip) -> Bool) {
  while not is_done(self) {
    if @is_over() { panic("the trip ended first") }
    feed_one(edit self)
    @advance(0.05, false)
  }
}

test "a door that's left open costs five keys, and one that's slammed costs none" {
  var trip = Trip { ..under_way(), cars: [Car { at: 12.0 }, Car { at: 30.0 }] }
  trip.shoo(:door(0))  // This is too early to count.
  trip.tend_until(it => it.rig.distance > 13.0)
  expect trip.cars[0].door == :torn_off and trip.keys.working() == 83
  trip.tend_until(it => it.nuisances() == [:door(1)])
  trip.shoo(:door(1))
  trip.tend_until(it => it.rig.distance > 35.0)
  expect trip.cars[1].door == :slammed and trip.keys.working() == 83
}

test "a cat that's ignored rides along, and sways the balance until it's shooed" {
  var trip = Trip { ..under_way(), cats: [Cat(13.0)] }
  trip.tend_until(it => it.cats[0].mood == :sitting)
  expect trip.conditions().center == 0.0
  trip.tend_until(it => it.conditions().center > 0.25)
  trip.tend_until(it => it.conditions().center < -0.25)
  trip.shoo(:cat(0))
  expect trip.conditions().center == 0.0 and trip.nuisances().is_empty()
}

test "a cat stays on the lid while a pushed piano slides to a stop at the hall" {
  var trip = Trip { ..under_way(), cats: [Cat(101.0)] }
  while not trip.is_over() {
    feed_one(edit trip)
    trip.advance(0.01, false, wants_push: true)
  }

  offset = trip.cats[0].at - trip.rig.distance
  trip.advance(2.0, false)
  expect trip.rig.distance > 121.5 and (trip.cats[0].at - trip.rig.distance - offset).abs() < 1e-9
}

test "a second cat chases the first off the lid" {
  var trip = Trip { ..under_way(), cats: [Cat(13.0), Cat(25.0)] }
  trip.tend_until(it => it.cats[1].mood == :riding)
  expect trip.nuisances() == [:cat(1)]
}

test "a cat that jumps from the end of a long queue weighs nothing until it lands" {
  var trip = Trip { ..under_way(), cats: [Cat(4.5)] }
  feed_one(edit trip)
  feed_one(edit trip)
  for _ in 0..100 {
    trip.advance(0.01, false)
    if trip.cats[0].at > trip.rig.distance + 1.5 { expect trip.center_of_mass() == 0.0 }
  }

  expect trip.center_of_mass() > 0.0
}

// Lets a piano crash once, on a street that has no hazards. To drop it on its tail, a drain takes
// the board that it's teetering on, just as another is fed under its nose.
fn crashed_on(end: End, seed: Int) -> Trip {
  var trip = Trip { ..under_way(), rng: random.new(seed) }
  trip.roll_until(it => it.rig.pose.is_teetering())
  if end == :back {
    trip.drains.push(Drain { at: trip.rig.distance + trip.rig.pose.pivot - 0.3 })
    feed_one(edit trip)
  }

  trip.roll_until(it => it.tally.crashes == 1)
  trip
}

// Leaves the piano to itself.
fn Trip.roll_until(edit self, is_done: fn(Trip) -> Bool) {
  for _ in 0..3000 {
    if is_done(self) { return }
    @advance(0.01, false)
  }

  panic("it didn't happen within thirty seconds")
}

// The share of the broken keys that are in the upper half of the keyboard, which is at the front.
fn treble_share(trips: [Trip]) -> F64 {
  treble = List.filled_by(44, i => 44 + i)
  in_treble = trips.sum(trip => treble.count(key => not trip.keys.works(key)))
  F64(in_treble) / F64(trips.sum(trip => trip.keys.broken()))
}

test "three in four of the keys that a crash breaks are at the end that hit the road" {
  for (end, share) in [(End.front, 0.75), (:back, 0.25)] {
    trips = List.filled_by(100, seed => crashed_on(end, seed))
    expect trips.all(trip => trip.events.has(:crashed(end)))
    expect (treble_share(trips) - share).abs() < 0.05
  }
}

test "three in four of the keys that a door breaks are at the front" {
  trips = List.filled_by(100, seed => {
    var trip = Trip { ..under_way(), cars: [Car { at: 2.0 }], rng: random.new(seed) }
    trip.roll_until(it => it.tally.doors_hit == 1)
    trip
  })

  expect (treble_share(trips) - 0.75).abs() < 0.05
}

// Gives the meters a second squared by which the piano suddenly slows when something happens.
fn Trip.jolt_from(edit self, has_happened: fn(Trip) -> Bool) -> F64 {
  var before = 0.0
  while not has_happened(self) {
    if @tally.crashes > 0 { panic("the piano crashed first") }
    before = @slowing_in_a_step()
  }

  @slowing_in_a_step() - before
}

fn Trip.slowing_in_a_step(edit self) -> F64 {
  speed = @rig.speed
  @advance(0.01, false)
  (speed - @rig.speed) / 0.01
}

test "a cat jolts the piano harder than a drain does, and a door hardest of all" {
  var snagged = Trip { ..under_way(), drains: [Drain { at: 2.0 }] }
  var boarded = Trip { ..under_way(), cats: [Cat(4.0)] }
  var doored = Trip { ..under_way(), cars: [Car { at: 3.0 }] }
  expect (snagged.jolt_from(it => not it.drains[0].is_raised) - 4.5).abs() < 0.05
  expect (boarded.jolt_from(it => it.events.has(:cat_jumped)) - 6.0).abs() < 0.05
  expect (doored.jolt_from(it => it.tally.doors_hit == 1) - 12.0).abs() < 0.05
}

test "a cat's jump tips a piano that has little to spare, and the jolt then dies away" {
  var calm = under_way()
  calm.roll_until(it => it.rig.boards[0].front() < 0.45)
  var startled = Trip { ..calm, cats: [Cat(calm.rig.distance + 2.0)] }
  calm.advance(0.02, false)
  startled.advance(0.02, false)
  expect calm.rig.pose.stance == :level and startled.rig.pose.stance == :tipping
  startled.advance(0.4, false)
  expect startled.rig.pose.stance == :level and startled.events == [:cat_jumped]
}

test "a drain that snags a board in the queue doesn't jolt the piano" {
  var trip = under_way()
  feed_one(edit trip)
  feed_one(edit trip)
  trip.drains.push(Drain { at: trip.rig.distance + 3.3 })
  expect trip.jolt_from(it => not it.drains[0].is_raised).abs() < 0.05
}

test "a crash on a hill breaks two more keys for each meter a second" {
  var trip = Trip { ..Trip(:presto, 1), drains: [], cats: [], cars: [] }
  trip.tend_until(it => it.rig.distance > 10.0)
  trip.roll_until(it => it.tally.crashes == 1)
  expect (trip.rig.speed - 4.0).abs() < 0.25 and trip.keys.broken() == 11
}

// Wet boards, drains and jolts make a real fall quicker than one on a clear road.
test "in play, there's about 0.7 seconds between a tip and a crash" {
  var falls = List<Int>()
  for seed in 1..=20 {
    var trip = Trip(:presto, seed), tick = 0, ticks_tipping = 0
    while not trip.is_over() {
      if tick % 200 == 0 { feed_one(edit trip) }
      trip.advance(0.01, false)
      if trip.rig.pose.stance == :grounded and ticks_tipping > 0 { falls.push(ticks_tipping) }
      ticks_tipping = if trip.rig.pose.stance == :tipping { ticks_tipping + 1 } else { 0 }
      tick += 1
    }
  }

  expect 60 <= falls.sorted()[falls.size / 2] <= 80
}

test "a trip ends when its last key breaks, and a board that's in hand falls" {
  var trip = under_way()
  for _ in 0..86 { _ = trip.keys.break_near(0) }
  trip.grab(1)
  expect not trip.is_over() and trip.rig.held() == some(1)
  trip.roll_until(it => it.tally.crashes == 1)
  expect trip.is_over() and not trip.has_arrived() and trip.rig.held() is none
  expect trip.events.count(event => event is :key_broke(_)) == 2
}

test "the brake slows the piano and throws its weight forward, but is idle until it rolls" {
  var coasting = under_way(), braked = under_way(), waiting = Trip(:adagio, 1)
  coasting.advance(0.5, false)
  braked.advance(0.5, true)
  waiting.advance(0.5, true)
  expect braked.rig.speed < coasting.rig.speed and coasting.rig.balance < 0.0 < braked.rig.balance
  expect waiting.brake.heat == 0.0
}

test "with the brake held, a push changes nothing, even once the brake has overheated" {
  var braked = under_way(), both = under_way()
  for _ in 0..12 {
    feed_one(edit braked)
    feed_one(edit both)
    braked.advance(0.5, true)
    both.advance(0.5, true, wants_push: true)
    expect both.rig == braked.rig and not both.is_pushing
  }

  expect both.brake.is_overheated and both.rig.speed > 1.0
}

test "a push does nothing to a piano that has crashed, or is held up" {
  var crashed = under_way()
  crashed.roll_until(it => it.tally.crashes == 1)
  for trip in [crashed, Trip(:adagio, 1), played(:adagio, 1, 0.5)] {
    var pushed = copy trip, left = copy trip
    pushed.advance(2.0, false, wants_push: true)
    left.advance(2.0, false)
    expect pushed.rig == left.rig and not pushed.is_pushing
  }
}

test "a door is open for a second at any speed, even if the push begins just as it opens" {
  for tenths in 0..=150 {
    var car = Car { at: 30.0 }, front = 0.0, speed = F64(tenths) / 10.0
    while car.door != :open {
      front += 0.01 * max(speed, 1.0)
      _ = car.advance(0.01, front, speed)
    }

    // This is a push on a hill that stays as steep as any street gets.
    for _ in 0..100 {
      speed += 0.01 * (9.8 * (0.32).sin() + 2.5 - 0.55 * speed)
      front += 0.01 * speed
      expect not car.advance(0.01, front, speed)
    }
  }
}

test "a door that's slammed a second after it opens is never hit, pushing or not" (
  route: Route,
  seed: u16,
  rest: u8,
) {
  var trip = Trip(route, seed), tick = 0
  var ticks_open = List.filled(trip.cars.size, 0)
  while not trip.is_over() {
    feed_one(edit trip)
    trip.advance(0.01, false, wants_push: tick % 400 >= Int(rest))
    for i, car in copy trip.cars {
      if car.door == :open { ticks_open[i] += 1 }
      if ticks_open[i] > 100 { trip.shoo(:door(i)) }
    }

    tick += 1
  }

  expect trip.has_arrived() and trip.cars.all(car => car.door == :slammed)
}

test "a trip goes the same way at any frame rate" {
  var distances = List<F64>()
  for rate in [10, 60, 144, 500] {
    var trip = under_way()
    for _ in 0..4 * rate { trip.advance(1.0 / F64(rate), false) }
    expect (trip.tally.seconds - under_way().tally.seconds).is_near(4.0, 1e-9)
    distances.push(trip.rig.distance)
  }

  expect distances.all(distance => (distance - distances[0]).abs() < 0.02)
}

test "a cat on the lid moves the center of mass a quarter of the way to it" (mood: Mood) {
  cat = Cat { home: 0.0, at: 11.0, mood, height: lid_height }
  expect cat.pull_on(10.0) == if mood == :riding { 0.25 } else { 0.0 }
  expect cat.pull_on(11.5) == if mood == :riding { -0.125 } else { 0.0 }
}

test "a cat that's shooed jumps down, and runs back up the sidewalk" {
  var trip = Trip { ..under_way(), cats: [Cat(13.0)] }
  trip.tend_until(it => it.center_of_mass() > 0.0)
  at = trip.cats[0].at
  trip.shoo(:cat(0))
  expect trip.events.last() == some(:shooed(:cat(0)))
  trip.advance(1.0, false)
  expect trip.cats[0].height == 0.0 and trip.cats[0].at < at - 3.0
  expect trip.cats[0].lane.is_near(-1.15, 1e-9)
}

test "a cat's leap only rises, and ends on the lid, however long the queue is" {
  var trip = Trip { ..under_way(), cats: [Cat(5.5)] }
  for _ in 0..each(0..3) { feed_one(edit trip) }
  trip.roll_until(it => it.cats[0].mood == :riding)
  for _ in 0..100 {
    height = trip.cats[0].height
    trip.advance(0.01, false)
    expect trip.cats[0].height >= height
  }

  expect trip.cats[0].height == 2.55 and (trip.cats[0].at - trip.rig.distance).abs() < 1.5
}

test "a door takes a quarter of a second to swing open, and as long to slam" {
  var car = Car { at: 10.0 }, swings = List<F64>()
  for step in 0..7 {
    if step == 4 { car.door = :slammed }
    expect not car.advance(0.125, 3.0 + F64(step), 2.0)
    swings.push(car.swing)
  }

  expect swings == [0.0, 0.5, 1.0, 1.0, 0.5, 0.0, 0.0]
}

test "a cat jumps clear of the foremost board, even if the queue has a gap" {
  var trip = under_way()
  feed_one(edit trip)
  feed_one(edit trip)
  trip.grab(1)
  trip.cats.push(Cat(trip.rig.distance + trip.rig.boards[2].front() + 1.0))
  trip.advance(0.01, false)
  expect trip.rig.held() == some(1) and trip.cats[0].mood == :riding
}

test "a board that's fed saves a teetering piano, even if the queue was shuffled earlier" {
  var trip = under_way()
  for turn in 0..7 {
    trip.grab(1 + turn % 2)
    trip.release(:at_the_nose)
  }

  trip.roll_until(it => it.rig.pose.is_teetering())
  feed_one(edit trip)
  trip.advance(1.0, false)
  expect trip.tally.crashes == 0 and trip.tally.saves == 1
}

// Sets out down a street that has no hazards, with the movers still waiting for a board.
fn against_the_clock(allowed: Duration) -> Trip {
  Trip { ..Trip.down(Street(:adagio, 1), Keys(), Curtain(allowed)), drains: [], cats: [], cars: [] }
}

fn Trip.time_left(self) -> Duration { @curtain?.left else panic("this trip has a curtain") }

test "the clock waits for the movers to let go, and then runs even if the brake holds the piano" {
  var trip = against_the_clock(70s)
  trip.advance(30.0, false)
  feed_one(edit trip)
  trip.roll_until(it => it.events.has(:set_off))
  expect trip.time_left() == 70s
  trip.advance(2.0, true)
  expect trip.time_left() == 68s and trip.rig.distance == 0.0
}

test "the clock runs through a crash, and the wait for three boards" {
  var trip = against_the_clock(70s)
  feed_one(edit trip)
  trip.roll_until(it => it.tally.crashes == 1)
  at_the_crash = trip.time_left()
  trip.advance(4.0, false)
  expect trip.rig.pose.stance == :carried and trip.time_left() == at_the_crash - 4s
  trip.advance(70.0, false)
  expect trip.is_over() and trip.has_missed_curtain() and trip.time_left() == 0s
}

test "the clock warns of its last ten seconds" {
  expect not Curtain(10s + 1us).is_close() and Curtain(10s).is_close()
}

fn raced(allowed: Duration) -> Trip {
  var trip = against_the_clock(allowed)
  trip.tend_until(it => it.is_over())
  trip.advance(3.0, false)
  trip
}

test "arriving exactly at zero is on time, but sliding in any later isn't" {
  needed = 70s - raced(70s).time_left()
  punctual = raced(needed)
  expect punctual.is_delivered() and punctual.time_left() == 0s and punctual.events.has(:arrived)
  for shortfall in [1us, 100ms] {
    late = raced(needed - shortfall)
    expect late.has_arrived() and late.has_missed_curtain()
    expect not late.is_delivered() and not late.events.has(:arrived)
  }
}

test "a piano that loses its last key and skids to the hall is delivered, except on a tour" {
  for start in [under_way(), against_the_clock(70s)] {
    var trip = Trip { ..start, cars: [Car { at: 121.4 }] }
    for _ in 0..83 { _ = trip.keys.break_near(0) }
    trip.tend_until(it => it.is_over())
    trip.advance(3.0, false)
    expect trip.has_arrived() and trip.keys.working() == 0
    expect trip.is_delivered() == (trip.curtain is none)
  }
}

// The narrowest window shows the road from the broom to six meters ahead.
fn is_in_view(board: Board) -> Bool { -4.5 <= board.offset <= 6.0 and 0.0 <= board.lane <= 1.0 }

test "in whatever order the boards are fed, they all stay in view" (turns: List<(BoardId, u8)>) {
  var trip = under_way()
  for (id, hundredths) in turns {
    trip.grab(id)
    trip.release(:at_the_nose)
    expect trip.rig.boards.all(is_in_view)
    trip.advance(F64(hundredths % 32) / 100.0, false)
  }
}

type Move =
  | grab(BoardId)
  | feed
  | drop(offset: i8, lane: i8)
  | put_back
  | shoo_cat(i8)
  | shoo_door(i8)
  | wait(hundredths: u8, wants_brake: Bool)
  | tend(meters: u8)
  | push(twentieths: u8, is_tended: Bool)

fn Trip.play(edit self, move: Move) {
  match move {
    :grab(id) => @grab(id)
    :feed => @release(:at_the_nose)
    :drop(offset, lane) => @release(:on_the_road(F64(offset) / 4.0, F64(lane) / 4.0))
    :put_back => @release(:where_it_was)
    :shoo_cat(i) => @shoo(:cat(i))
    :shoo_door(i) => @shoo(:door(i))
    :wait(hundredths, wants_brake) => @advance(F64(hundredths) / 100.0, wants_brake)
    :push(twentieths, is_tended) => for _ in 0..Int(twentieths) {
      if is_tended { feed_one(edit self) }
      @advance(0.05, false, wants_push: true)
    }
    :tend(meters) => {
      goal = @rig.distance + F64(meters % 32)
      @tend_until(it => it.is_over() or it.rig.distance >= goal)
    }
  }
}

// The claims don't cover a panic, and a NaN would satisfy most of them by never tipping the piano.
test "whatever a player does, no board is left behind, and the trip can still be finished" (
  route: Route,
  seed: u16,
  moves: List<Move>,
) {
  var trip = Trip(route, seed)
  top_speed = if moves.any(move => move is :push(_, _)) { 9.5 } else { 5.0 }
  for move in moves {
    distance = trip.rig.distance
    trip.play(move)
    expect trip.rig.distance >= distance and 0.0 <= trip.rig.speed < top_speed
    expect trip.rig.balance.abs() < 3.0 and trip.center_of_mass().abs() < 0.4
    for board in trip.rig.boards { expect is_in_view(board) }

    // No cat is ever run over.
    for cat in trip.cats {
      if cat.mood is :strolling | :sitting { expect cat.at > trip.rig.distance + 1.5 }
    }
  }

  trip.tend_until(it => it.is_over())
  expect trip.events.count(event => event is :crashed(_)) == trip.tally.crashes
  expect trip.events.count(event => event is :hit_door(_)) == trip.tally.doors_hit
  expect trip.events.count(event => event is :key_broke(_)) == trip.keys.broken()
  expect trip.events.count(event => event is :saved) == trip.tally.saves
  expect trip.events.count(event => event is :fed) == trip.tally.feeds
  expect trip.events.count(event => event is :arrived) == if trip.has_arrived() { 1 } else { 0 }
}
