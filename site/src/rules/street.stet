// Generates a street from a seed. A place on it is a distance in meters along the road.
import random { Rng }
import ./point { Point }

// A street gets longer, steeper and busier from one row to the next. `steepest` is in radians, and
// `hazard_gap` is the average number of meters between hazards.
pub table Route | title: Str      | length: F64 | steepest: F64 | hazard_gap: F64 {
  adagio        | "Adagio Avenue" | 120.0       | 0.16          | 17.0
  allegro       | "Allegro Hill"  | 180.0       | 0.24          | 14.0
  presto        | "Presto Plunge" | 240.0       | 0.32          | 12.0
}

pub type HazardKind = drain | car | cat
pub data Hazard { kind: HazardKind, at: F64 }

// The road goes on for this many meters past each end of the trip, so that no end is ever in view.
pub const margin = 40

// Each house stands on a lot that's this many meters wide, with its front door in this lane.
pub const lot_width = 4.0
pub const doorstep = -1.3

// The first and last meters of the trip are level and clear.
const level_run = 6.0
const clear_run = 16.0

pub type Length = F64 where it >= 0.0

pub type Street {
  pub readonly route: Route,
  pub readonly seed: Int,
  pub readonly length: Length,
  pub readonly hazards: List<Hazard>,
  // These two have an entry for each meter, margins included.
  slopes: List<F64>,
  points: List<Point>,
}

pub fn Street.new(route: Route, seed: Int) -> Street { Street.of_length(route.length, route, seed) }

// The street is as steep and as busy as the route, whatever its length.
pub fn Street.of_length(length: Length, route: Route, seed: Int) -> Street {
  var rng = random.new(seed)
  slopes = lay_slopes(route, length, edit rng)
  hazards = place_hazards(route, length, edit rng)
  Street { route, seed, length, hazards, points: survey(slopes), slopes }
}

// The road's angle in radians, which is positive downhill.
pub fn Street.slope_at(self, distance: F64) -> F64 {
  (meter, part) = @locate(distance)
  @slopes[meter] + (@slopes[meter + 1] - @slopes[meter]) * part
}

pub fn Street.point_at(self, distance: F64) -> Point {
  (meter, part) = @locate(distance)
  @points[meter] + (@points[meter + 1] - @points[meter]) * part
}

// Finds the entry before a place, and how far past it the place is.
fn Street.locate(self, distance: F64) -> (Int, F64) {
  position = distance + F64(margin)
  meter = position.floor().to_int_clamped(0, @points.size - 2)
  (meter, position - F64(meter))
}

pub fn lot_at(distance: F64) -> Int { (distance / lot_width).floor().to_int_clamped() }

// Houses are built in mirrored pairs.
pub fn front_door_of(lot: Int) -> F64 {
  F64(lot) * lot_width + (if lot % 2 == 0 { 1.0 } else { lot_width - 1.0 })
}

// A place where the road has a chosen slope. It blends smoothly from each one to the next.
type Bend { at: F64, slope: F64 }

// Steep drops take turns with terraces, some of which run a little uphill.
fn choose_bends(route: Route, length: F64, edit rng: Rng) -> List<Bend> {
  var bends: List<Bend> = [Bend { at: level_run, slope: 0.0 }]
  var at = level_run + 13.0
  while at < length - level_run - 11.0 {
    share = if bends.size % 2 == 1 { 0.7 + 0.3 * rng.float() } else { 0.55 * rng.float() - 0.2 }
    bends.push(Bend { at, slope: share * route.steepest })
    at += 12.0 + 8.0 * rng.float()
  }

  bends.push(Bend { at: length - level_run, slope: 0.0 })
  bends
}

fn slope_between(bends: [Bend], distance: F64) -> F64 {
  behind = bends.last_where(bend => bend.at <= distance) else return 0.0
  ahead = bends.first_where(bend => bend.at > distance) else return 0.0
  part = (distance - behind.at) / (ahead.at - behind.at)
  behind.slope + (ahead.slope - behind.slope) * part * part * (3.0 - 2.0 * part)
}

fn lay_slopes(route: Route, length: F64, edit rng: Rng) -> List<F64> {
  bends = choose_bends(route, length, edit rng)
  meters = length.to_int_clamped() + 2 * margin
  List.filled_by(meters, meter => slope_between(bends, F64(meter - margin)))
}

// Walks down the road a meter at a time, to find where each meter is.
fn survey(slopes: [F64]) -> List<Point> {
  var points = List<Point>(), here = Point(-F64(margin), 0.0)
  for i, slope in slopes {
    points.push(here)
    here += Point(1.0, 0.0).turned((slope + (slopes.get(i + 1) else slope)) / 2.0)
  }

  points
}

// Hazards are dealt from a shuffled hand of one of each, so every street has all three kinds.
fn place_hazards(route: Route, length: F64, edit rng: Rng) -> List<Hazard> {
  var hazards = List<Hazard>(), hand = List<HazardKind>()
  var at = clear_run + 4.0 * rng.float()
  while at < length - clear_run {
    if hand.is_empty() {
      hand.extend(HazardKind.all)
      rng.shuffle(edit hand)
    }

    hazards.push(Hazard { kind: hand.remove(0), at })
    at += route.hazard_gap * (0.65 + 0.7 * rng.float())
  }

  hazards
}
