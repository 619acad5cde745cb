// Names one generated street or tour, so that a link can lead to it.
import browser
import router
import ./rules/itinerary { TourNumber, highest_tour }
import ./rules/street { Route }

const highest_seed = 9999

pub data Address { route: Route, seed: Int }

pub fn anywhere_on(route: Route) -> Address {
  Address { route, seed: 1 + Random.below(highest_seed) }
}

pub fn from_link() -> Address? {
  route = try Route.from_name(try router.query("route"))
  seed = try (try router.query("number")).to_int()
  if 1 <= seed <= highest_seed { Address { route, seed } } else { none }
}

pub fn Address.link(self) -> Text { link_with("route={@route.name}&number={@seed}") }

pub fn any_tour() -> TourNumber { 1 + Random.below(highest_tour) }

pub fn tour_from_link() -> TourNumber? { TourNumber.of(try (try router.query("tour")).to_int()) }

pub fn link_to_tour(number: TourNumber) -> Text { link_with("tour={number}") }

fn link_with(query: Str) -> Text { "{window.location.origin}{window.location.pathname}?{query}" }
