import ./fixtures { feed_one }

// Keeps the piano supplied with boards until the trip is over, and lets it slide to a stop. The
// first few doors are left open, and the rest are slammed.
fn driven(take trip: Trip, doors: Int = 0, wants_push: Bool = false) -> Trip {
  while not trip.is_over() {
    feed_one(edit trip)
    for nuisance in trip.nuisances() {
      if nuisance is :cat(_) or trip.tally.doors_hit >= doors { trip.shoo(nuisance) }
    }

    trip.advance(0.05, false, wants_push: wants_push)
  }

  trip.advance(1.5, false)
  trip
}

// Drives this street with the clock set so that `spare` is left at the hall.
fn Tour.arrive(edit self, spare: Duration, doors: Int = 0) -> Trip {
  street = @new_trip().street
  rehearsal = driven(Trip.down(street, @keys, Curtain(100s)), doors: doors)
  needed = 100s - (rehearsal.curtain?.left else panic("it has a curtain"))
  trip = driven(Trip.down(street, @keys, Curtain(needed + spare)), doors: doors)
  @settle(trip)
  trip
}

fn with_broken(count: Int) -> Keys {
  var keys = Keys()
  for i in 0..count { _ = keys.break_near(i * 37 % 88) }
  keys
}

fn broken_in(keys: Keys) -> List<Int> {
  List.filled_by(88, key => key).filter(key => not keys.works(key))
}

test "two halls pay $107 and $84, and five keys are mended for $15" {
  var tour = Tour(42)
  expect tour.new_trip().curtain == some(Curtain(70s))
  _ = tour.arrive(70s - 57.4s, doors: 1)
  expect tour.legs
    == [Leg { working: 83, seconds_left: 12, fee: Fee { for_keys: 83, for_time: 24 } }]
  expect tour.purse == 107 and tour.stage == :at_the_hall and tour.hall() == 1
  broken = broken_in(tour.keys)
  tour.mend(1)
  expect (tour.keys.working(), tour.keys.broken(), tour.purse) == (84, 4, 104)

  tour.move_on()
  var second = tour.new_trip()
  second.advance(5.0, false)
  expect broken_in(second.keys) == broken[1..] and second.curtain == some(Curtain(65s))

  _ = tour.arrive(600ms)
  expect tour.purse == 188 and tour.mendable() == 4
  tour.mend(4)
  expect (tour.keys.working(), tour.purse, tour.mendable()) == (88, 176, 0)
  tour.end()
  expect tour.stage == :ended(:by_choice) and tour.purse == 176
  expect tour.legs.map(leg => (leg.working, leg.fee.total(), leg.repairs()))
    == [(83, 107, 3), (84, 84, 12)]
}

test "with 30 keys broken and $58, the tuner mends the lowest 19, and then no more" {
  var tour = Tour { number: 42, keys: with_broken(30) }
  _ = tour.arrive(0s)
  expect tour.purse == 58 and tour.mendable() == 19
  tour.mend(19)
  expect (tour.keys.working(), tour.purse, tour.mendable()) == (77, 1, 0)
  expect broken_in(tour.keys) == broken_in(with_broken(30))[19..]
  before = copy tour
  tour.mend(1)
  tour.mend(11)
  expect tour == before
}

test "only whole seconds are paid for" {
  for (spare, purse) in [(0s, 88), (1s - 1us, 88), (1s, 90), (12s, 112)] {
    var tour = Tour(7)
    _ = tour.arrive(spare)
    expect tour.purse == purse
  }
}

fn bound_for_the_third_hall() -> Tour {
  var tour = Tour(42)
  for _ in 0..2 {
    _ = tour.arrive(6s)
    tour.move_on()
  }

  tour
}

test "a piano that misses the curtain and slides over the line is paid nothing" {
  var tour = bound_for_the_third_hall()
  trip = tour.arrive(-100ms, doors: 1)
  expect trip.has_arrived() and tour.stage == :ended(:missed_curtain)
  expect tour.purse == 200 and tour.legs[2] == Leg { working: 83 } and tour.mendable() == 0
}

test "a piano that loses its last key is paid nothing, however much time is left" {
  var tour = Tour { ..bound_for_the_third_hall(), keys: with_broken(83) }
  _ = tour.arrive(30s, doors: 1)
  expect tour.stage == :ended(:last_key)
  expect tour.purse == 200 and tour.legs[2] == Leg { working: 0 } and tour.mendable() == 0
}

test "a hall pays once, and not for a trip that's unfinished or was down another street" {
  var tour = Tour(42)
  tour.settle(tour.new_trip())
  tour.settle(driven(Tour(43).new_trip()))
  tour.settle(driven(Trip(:adagio, 42)))
  expect tour == Tour(42)

  first = tour.arrive(1s)
  tour.settle(first)
  tour.move_on()
  tour.settle(first)
  expect tour.purse == 90 and tour.hall() == 2 and tour.stage == :on_the_road
}

test "two players meet the same streets, however each of them plays" {
  var careful = Tour(42), careless = Tour(42)
  for hall in 1..=4 {
    (one, other) = (careful.new_trip(), careless.new_trip())
    expect careful.hall() == hall and one.street == other.street
    expect one.drains == other.drains and one.cars == other.cars and one.cats == other.cats
    careful.settle(driven(one, doors: 1, wants_push: true))
    careful.mend(88)
    careless.settle(driven(other, doors: 2))
    careful.move_on()
    careless.move_on()
  }

  expect careful.keys.working() == 88 and careless.keys.working() <= 48
}

type Move = drive(doors: u8) | dawdle | mend(u8) | move_on | end

// README.md's rules for a tour's purse and keys, written plainly.
type Model { purse: Int = 0, broken: List<Int>, place: Str = "road" }

fn Model.finish_street(edit self, trip: Trip) {
  if @place != "road" { return }
  @broken = broken_in(trip.keys)
  @place = "home"
  if trip.curtain is some(curtain) and curtain.cue != :missed and @broken.size < 88 {
    @purse += 88 - @broken.size + 2 * (curtain.left.ms() / 1000)
    @place = "hall"
  }
}

test "whatever is done in whatever order, the purse and the keys follow a plain model" (
  number: TourNumber,
  damage: u8,
  moves: [Move; 6],
) {
  set_time_limit(2m)
  var tour = Tour { number, keys: with_broken(damage % 88) }
  var model = Model { broken: broken_in(tour.keys) }
  var all_moves: List<Move> = [:drive(1)]
  all_moves.extend(moves)
  for move in all_moves {
    match move {
      :drive(_) | :dawdle => {
        var trip = tour.new_trip()
        expect broken_in(trip.keys) == model.broken
        if move is :drive(doors) {
          trip = driven(trip, doors: doors % 4, wants_push: true)
        } else {
          trip = driven(Trip.down(trip.street, trip.keys, Curtain(1s)))
        }

        tour.settle(trip)
        model.finish_street(trip)
      }
      :mend(count) => {
        tour.mend(count)
        for _ in 0..count {
          if model.place == "hall" and model.purse >= 3 and not model.broken.is_empty() {
            _ = model.broken.remove(0)
            model.purse -= 3
          }
        }
      }
      :move_on => {
        tour.move_on()
        if model.place == "hall" { model.place = "road" }
      }
      :end => {
        tour.end()
        if model.place == "hall" { model.place = "home" }
      }
    }

    expect tour.purse == model.purse and broken_in(tour.keys) == model.broken
    expect (tour.stage is :ended(_)) == (model.place == "home")
  }
}
