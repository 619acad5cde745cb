import ./fixtures { feed_one }
import ./glove { Glove }
import ./keys { Keys }
import ./street { HazardKind }
import ./trip { Trip }

expect [1, 2, 7, 12, 13, 14].map(time_allowed) == [70s, 65s, 40s, 15s, 10s, 10s]

test "every street is 120 meters long, and has a layout of its own" (tour: TourNumber) {
  streets = List.filled_by(14, i => street_to(tour, i + 1))
  expect streets[..4].map(street => street.route) == [:adagio, :allegro, :presto, :presto]
  for i, street in streets {
    expect street.length == 120.0 and street.slope_at(120.0) == 0.0
    expect street.hazards.all(hazard => 16.0 <= hazard.at <= 104.0)
    for kind in HazardKind.all { expect street.hazards.any(hazard => hazard.kind == kind) }
    for other in streets[..i] + [street_to(tour % 9999 + 1, i + 1)] {
      expect other.hazards != street.hazards and other.slope_at(19.0) != street.slope_at(19.0)
    }
  }
}

// How a player chooses a board, and moves it.
type Habit = rearmost | foremost | keyboard

// Plays a third street at 1.3 seconds a board, slamming every door and shooing every cat.
fn keys_lost(tour: TourNumber, habit: Habit, wants_push: Bool) -> Int {
  var trip = Trip.down(street_to(tour, 3), Keys(), none), glove = Glove()
  while not trip.is_over() {
    match habit {
      :rearmost => feed_one(edit trip)
      :foremost => feed_one(edit trip, from: :front)
      :keyboard => {
        glove.snatch(edit trip)
        glove.feed()
      }
    }

    for _ in 0..65 {
      for nuisance in trip.nuisances() { trip.shoo(nuisance) }
      trip.advance(0.02, false, wants_push: wants_push)
      glove.advance(0.02, edit trip)
    }
  }

  trip.keys.broken()
}

test "pushing all the way down the third street costs at least 15 more keys on average" {
  set_time_limit(2m)
  for habit in Habit.all {
    costs = List.filled_by(100, i => keys_lost(i + 1, habit, true) - keys_lost(i + 1, habit, false))
    expect costs.sum() >= 15 * costs.size
  }
}
