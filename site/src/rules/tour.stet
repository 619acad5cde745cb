// One piano, taken to hall after hall for money. Each street is a Trip, which a Tour sends out and
// then settles. The claims repeat the prices on purpose, so that a slip can't change both.
import ./curtain { Curtain }
import ./itinerary { TourNumber, seed_for, street_to, time_allowed }
import ./keys { Keys }
import ./trip { Trip }

// These are in dollars.
pub const pay_per_key = 1
pub const pay_per_second = 2
pub const price_of_mending = 3

pub type Ending = by_choice | missed_curtain | last_key
pub type Stage = on_the_road | at_the_hall | ended(Ending)

pub data Fee { for_keys: Int = 0, for_time: Int = 0 }

pub fn Fee.total(self) -> Int { @for_keys + @for_time }

// What came of one street. `working` is the count of keys at its end, before any were mended.
pub data Leg { working: Int, seconds_left: Int = 0, fee: Fee = Fee {}, mended: Int = 0 }

pub fn Leg.repairs(self) -> Int { price_of_mending * @mended }

pub type Tour {
  pub readonly number: TourNumber,
  pub readonly stage: Stage = :on_the_road,
  // On the road, these are the keys that the street began with.
  pub readonly keys: Keys = Keys(),
  pub readonly purse: Int = 0,
  pub readonly legs: List<Leg> = [],
}
  claim @purse == @legs.sum(leg => leg.fee.for_keys + leg.fee.for_time - 3 * leg.mended)
  claim @purse >= 0
  claim @stage == :on_the_road or @legs.size > 0
  // Even with a move that's added later, only a street's end or the tuner touches keys or money,
  claim every pub method except [settle, mend] {
    identical(self, Tour { ..old self, stage: @stage })
  }
  // and a tour that has ended stays as it is.
  claim every pub method { old @stage is not :ended(_) or identical(self, old self) }
  // It never goes back to a street that it has settled, so no hall can pay twice.
  claim every pub method { @number == old @number and @legs.size >= old @legs.size }

pub fn Tour.new(number: TourNumber) -> Tour {
  claim result.purse == 0 and result.keys.working() == 88 and result.hall() == 1

  Tour { number }
}

// The number of the hall that the piano is at, or is bound for.
pub fn Tour.hall(self) -> Int {
  if @stage == :on_the_road { @legs.size + 1 } else { @legs.size }
}

pub fn Tour.halls_paid(self) -> Int { @legs.count(leg => leg.fee.total() > 0) }

pub fn Tour.new_trip(self) -> Trip {
  claim identical(result.keys, @keys)
  claim result.street.length == 120.0 and result.street.seed == seed_for(@number, @hall())
  claim result.curtain is some(curtain)
    and curtain.cue == :waiting
    and curtain.left.micros() == 1_000_000 * max(75 - 5 * @hall(), 10)

  Trip.down(street_to(@number, @hall()), @keys, Curtain(time_allowed(@hall())))
}

// The trip has ended, and was down the street that the tour is waiting on.
spec fn Tour.is_waiting_for(self, trip: Trip) -> Bool {
  @stage == :on_the_road
    and trip.street.seed == seed_for(@number, @hall())
    and trip.curtain is not none
    and trip.is_over()
}

// This is none unless the hall was reached on time, with a working key.
spec fn fee_earned_by(trip: Trip) -> Int? {
  curtain = try trip.curtain
  if trip.rig.distance >= trip.street.length
      and curtain.cue != :missed
      and trip.keys.working() > 0 {
    trip.keys.working() + 2 * (curtain.left.micros() / 1_000_000)
  } else {
    none
  }
}

// Takes the piano back at the end of this street's trip, and collects any fee.
pub fn Tour.settle(edit self, trip: Trip) {
  spec is_due = (old self).is_waiting_for(trip)
  claim is_due or identical(self, old self)
  claim if is_due { identical(@keys, trip.keys) and @hall() == old @hall() }
  claim if is_due { @purse == old @purse + (fee_earned_by(trip) else 0) }
  claim if is_due {
    @halls_paid() == old @halls_paid() + if fee_earned_by(trip) is none { 0 } else { 1 }
  }

  claim if is_due {
    match @stage {
      :at_the_hall => fee_earned_by(trip) is not none
      :ended(:last_key) => trip.keys.working() == 0
      :ended(:missed_curtain) => trip.curtain?.cue == some(:missed)
      else => false
    }
  }

  // However badly a street goes, it takes nothing from the purse or from the earlier streets'
  // record.
  claim @purse >= old @purse and every i, leg in old @legs { @legs.get(i) == leg }

  is_this_street = @stage == :on_the_road and trip.street.seed == seed_for(@number, @hall())
  curtain = trip.curtain else return
  if not is_this_street or not trip.is_over() { return }

  @keys = trip.keys
  working = @keys.working()
  if not trip.is_delivered() {
    @legs.push(Leg { working })
    @stage = :ended(if working == 0 { :last_key } else { :missed_curtain })
    return
  }

  seconds_left = curtain.left.seconds()
  fee = Fee { for_keys: pay_per_key * working, for_time: pay_per_second * seconds_left }
  @legs.push(Leg { working, seconds_left, fee })
  @purse += fee.total()
  @stage = :at_the_hall
}

// The most keys that the tuner can mend now.
pub fn Tour.mendable(self) -> Int {
  claim 0 <= result <= @keys.broken() and 3 * result <= @purse
  claim if @stage == :at_the_hall {
    result == @keys.broken() or 3 * (result + 1) > @purse
  } else {
    result == 0
  }

  if @stage == :at_the_hall { min(@keys.broken(), @purse / price_of_mending) } else { 0 }
}

// Mends this many keys, or as many as can be if that's fewer.
pub fn Tour.mend(edit self, wanted: Size) {
  spec mended = min(wanted, old @mendable())
  claim @keys.has_regained(mended, old @keys) and @purse == old @purse - 3 * mended
  claim @stage == old @stage and @hall() == old @hall()
  claim @halls_paid() == old @halls_paid()
  claim old @stage == :at_the_hall or identical(self, old self)

  count = min(wanted, @mendable())
  if count == 0 { return }
  @keys.mend_lowest(count)
  @legs[@legs.size - 1].mended += count
  @purse -= price_of_mending * count
}

pub fn Tour.move_on(edit self) {
  if @stage == :at_the_hall { @stage = :on_the_road }
}

pub fn Tour.end(edit self) {
  if @stage == :at_the_hall { @stage = :ended(:by_choice) }
}
