// One piano, taken to hall after hall for money. Each street is a Trip, which a Tour sends out and
// then settles. The claims repeat the prices on purpose, so that a slip can't change both.
import ./curtain { Curtain }
import ./itinerary { TourNumber, seed_for, street_to, time_allowed }
import ./keys { Key, Keys }
import ./trip { Trip }

// These are in dollars.
pub const pay_per_key = 1
pub const pay_per_second = 2
pub const price_of_mending = 3

pub type Ending = by_choice | missed_curtain | last_key
pub type Stage = on_the_road | at_the_hall | ended(Ending)

pub data Fee { for_keys: Int = 0, for_time: Int = 0 }

pub fn Fee.total(self) -> Int { @for_keys + @for_time }

// What came of one street. `working` is the count of keys at its end, before any were mended.
pub data Leg { working: Int, seconds_left: Int = 0, fee: Fee = Fee {}, mended: Int = 0 }

pub fn Leg.repairs(self) -> Int { price_of_mending * @mended }

pub type Tour {
  pub readonly number: TourNumber,
  pub readonly stage: Stage = :on_the_road,
  // On the road, these are the keys that the street began with.
  pub readonly keys: Keys = Keys(),
  pub readonly purse: Int = 0,
  pub readonly legs: List<Leg> = [],
}
  claim @purse == @legs.sum(leg => leg.fee.for_keys + leg.fee.for_time - 3 * leg.mended)
  claim @purse >= 0
  claim @stage == :on_the_road or @legs.size > 0

pub fn Tour.new(number: TourNumber) -> Tour {
  claim result.purse == 0 and result.keys.working() == 88 and result.hall() == 1

  Tour { number }
}

// The number of the hall that the piano is at, or is bound for.
pub fn Tour.hall(self) -> Int {
  if @stage == :on_the_road { @legs.size + 1 } else { @legs.size }
}

pub fn Tour.new_trip(self) -> Trip {
  claim identical(result.keys, @keys)

  Trip.down(street_to(@number, @hall()), @keys, Curtain(time_allowed(@hall())))
}

// Takes the piano back at the end of this street's trip, and collects any fee.
pub fn Tour.settle(edit self, trip: Trip) {
  is_this_street = @stage == :on_the_road and trip.street.seed == seed_for(@number, @hall())
  curtain = trip.curtain else return
  if not is_this_street or not trip.is_over() { return }

  @keys = trip.keys
  working = @keys.working()
  if not trip.is_delivered() {
    @legs.push(Leg { working })
    @stage = :ended(if working == 0 { :last_key } else { :missed_curtain })
    return
  }

  seconds_left = curtain.left.seconds()
  fee = Fee { for_keys: pay_per_key * working, for_time: pay_per_second * seconds_left }
  @legs.push(Leg { working, seconds_left, fee })
  @purse += fee.total()
  @stage = :at_the_hall
}

// The most keys that the tuner can mend now.
pub fn Tour.mendable(self) -> Int {
  if @stage == :at_the_hall { min(@keys.broken(), @purse / price_of_mending) } else { 0 }
}

// Mends this many keys, or as many as can be if that's fewer.
pub fn Tour.mend(edit self, wanted: Size) {
  count = min(wanted, @mendable())
  if count == 0 { return }
  @keys.mend_lowest(count)
  @legs[@legs.size - 1].mended += count
  @purse -= price_of_mending * count
}

pub fn Tour.move_on(edit self) {
  if @stage == :at_the_hall { @stage = :on_the_road }
}

pub fn Tour.end(edit self) {
  if @stage == :at_the_hall { @stage = :ended(:by_choice) }
}
