// The streets of a tour, and the time that's allowed on each. Halls are numbered from 1.
import ./street { Route, Street }

pub const highest_tour = 9999
pub type TourNumber = Int where 1 <= it <= highest_tour

const street_length = 120.0

table route_to(hall: Int) -> Route {
  1    => :adagio
  2    => :allegro
  else => :presto
}

pub fn seed_for(tour: TourNumber, hall: Int) -> Int { tour + highest_tour * hall }

pub proof fn no_two_streets_share_a_seed(
  tour: TourNumber,
  hall: Int,
  other_tour: TourNumber,
  other_hall: Int,
) {
  claim if seed_for(tour, hall) == seed_for(other_tour, other_hall) {
    tour == other_tour and hall == other_hall
  }
}

pub fn street_to(tour: TourNumber, hall: Int) -> Street {
  Street.of_length(street_length, route_to(hall), seed_for(tour, hall))
}

pub fn time_allowed(hall: Int) -> Duration { Duration.from_seconds(max(70 - 5 * (hall - 1), 10)) }
