// One trip down one street. This is the whole game, apart from how it looks and sounds.
import random { Rng }
import ./balance { End }
import ./boards { BoardId, head_of_line, nose }
import ./brake { Brake }
import ./car { Car }
import ./cat { Cat, Oncoming }
import ./curtain { Curtain }
import ./keys { Key, Keys, key_count }
import ./pose { Pose, Tick }
import ./rig { Conditions, Rig }
import ./rulebook {
  has_not_gone_back, is_beyond, is_loaded, is_nose_supported, only_the_held_board_moved,
  where_weight_falls,
}
import ./street { HazardKind, Route, Street, front_door_of, lot_at }

const longest_tick = 0.01

// These are decelerations in meters a second squared.
const snag_jolt = 4.5
const cat_jolt = 6.0
const door_jolt = 12.0

const keys_lost_to_a_door = 5

// Something that the player should see or hear.
pub type Event =
  | pulled
  | fed
  | set_off
  | saved
  | crashed(End)
  | key_broke(Key)
  | snagged(at: F64)
  | cat_jumped
  | hit_door(at: F64)
  | shooed(Nuisance)
  | arrived

// Something that can be shooed away, by its position among the trip's cats or cars.
pub type Nuisance = cat(Int) | door(Int)

// Where a board is let go.
pub type Drop = at_the_nose | on_the_road(offset: F64, lane: F64) | where_it_was

// A drain's grate sticks up until a board has knocked it flat.
pub data Drain { at: F64, is_raised: Bool = true }

pub data Tally {
  seconds: F64 = 0.0,
  feeds: Int = 0,
  saves: Int = 0,
  crashes: Int = 0,
  doors_hit: Int = 0,
}

pub type Trip {
  pub readonly street: Street,
  pub readonly drains: List<Drain>,
  pub readonly cats: List<Cat>,
  pub readonly cars: List<Car>,
  pub readonly rig: Rig = Rig(),
  pub readonly keys: Keys,
  // Only a street on a tour has a curtain.
  pub readonly curtain: Curtain?,
  pub readonly brake: Brake = Brake(),
  pub readonly is_pushing: Bool = false,
  pub readonly tally: Tally = Tally {},
  // The board that the player has hold of, even if it's still stuck under the piano.
  pub readonly grip: BoardId? = none,
  events: List<Event> = [],
  rng: Rng,
}
  claim @tally.doors_hit == @cars.count(car => car.door == :torn_off)
  // No board is in hand but the one that the player took hold of.
  claim every id: BoardId {
    if @rig.boards[id].place == :held { @grip == some(id) }
  }
  // Every move keeps the rules about keys and doors, even one that's added later.
  claim every pub method {
    @has_paid_for_mishaps_since(old self) and stay_slammed(old @cars, @cars)
  }
  // No move puts time back on the clock, or undoes a missed curtain.
  claim every pub method { has_gained_no_time(old @curtain, @curtain) }

pub fn Trip.new(route: Route, seed: Int) -> Trip {
  claim result.keys.working() == 88 and result.curtain is none

  Trip.down(Street(route, seed), Keys(), none)
}

pub fn Trip.down(take street: Street, keys: Keys, curtain: Curtain?) -> Trip {
  Trip {
    drains: places_of(:drain, street).map(at => Drain { at }),
    cats: places_of(:cat, street).map(at => Cat(front_door_of(lot_at(at)))),
    cars: places_of(:car, street).map(at => Car { at }),
    rng: random.stream(street.seed, 1),
    street,
    keys,
    curtain,
  }
}

fn places_of(kind: HazardKind, street: Street) -> List<F64> {
  street.hazards.filter(hazard => hazard.kind == kind).map(hazard => hazard.at)
}

pub fn Trip.has_arrived(self) -> Bool { @rig.distance >= @street.length }

pub fn Trip.has_missed_curtain(self) -> Bool { @curtain?.cue == some(:missed) }

// On a tour, a piano that slides to the hall too late or with no keys doesn't count.
pub fn Trip.is_delivered(self) -> Bool {
  @has_arrived() and (@curtain is none or (not @has_missed_curtain() and @keys.working() > 0))
}

pub fn Trip.is_over(self) -> Bool {
  claim result
    == (@rig.distance >= @street.length or @keys.broken() == 88 or @curtain?.cue == some(:missed))

  @has_arrived() or @keys.working() == 0 or @has_missed_curtain()
}

pub fn Trip.meters_left(self) -> Int {
  (@street.length - @rig.distance).ceil().to_int_clamped(low: 0)
}

pub fn Trip.center_of_mass(self) -> F64 { @cats.sum(cat => cat.pull_on(@rig.distance)) }

// Returns what has happened since the last call.
pub fn Trip.take_events(edit self) -> List<Event> {
  claim identical(self, Trip { ..old self, events: @events })

  replace(edit @events, [])
}

// Takes hold of a board. One that's bearing weight stays put, and comes away as soon as it's free.
pub fn Trip.grab(edit self, id: BoardId) {
  spec was_loaded = is_loaded(old @rig.boards[id], old @rig.pose)
  claim if was_loaded { identical(@rig, old @rig) }
  claim if old @grip is none and not old @is_over() {
    @grip == some(id) and (was_loaded or @rig.boards[id].place == :held)
  }

  claim every other: BoardId {
    if is_loaded(old @rig.boards[other], @rig.pose) {
      identical(@rig.boards[other], old @rig.boards[other])
    }
  }

  claim identical(@keys, old @keys) and identical(@rig.pose, old @rig.pose)

  if @grip is not none or @is_over() { return }
  @grip = id
  @tug()
}

fn Trip.tug(edit self) {
  claim every end: End {
    if is_beyond(@rig.balance, end, old @rig.boards) { is_beyond(@rig.balance, end, @rig.boards) }
  }

  if @grip is some(id) and @rig.pull(id) { @events.push(:pulled) }
}

pub fn Trip.release(edit self, drop: Drop) {
  claim @grip is none and only_the_held_board_moved(old @rig.boards, @rig.boards)
  claim every id: BoardId {
    if old @rig.boards[id].place == :held {
      (@rig.boards[id].place == :in_line) == (drop is :at_the_nose)
    }
  }

  claim identical(@keys, old @keys) and identical(@rig.pose, old @rig.pose)

  // Feeding a board always leaves one under the leading edge.
  claim if drop is :at_the_nose and old @rig.held() is not none { is_nose_supported(@rig.boards) }

  // A board that's dropped on the road holds nothing up.
  claim if drop is not :at_the_nose {
    every end: End {
      is_beyond(@rig.balance, end, @rig.boards) == is_beyond(@rig.balance, end, old @rig.boards)
    }
  }

  @grip = none
  if @rig.held() is none { return }
  match drop {
    :on_the_road(offset, lane) => @rig.let_go(offset, lane)
    :where_it_was => @rig.put_back()
    :at_the_nose => {
      @rig.feed()
      @tally.feeds += 1
      @events.push(:fed)
    }
  }
}

spec fn Trip.is_bothered_by(self, nuisance: Nuisance) -> Bool {
  not @is_over() and match nuisance {
    :door(i) => 0 <= i < @cars.size and @cars[i].door == :open
    :cat(i) => 0 <= i < @cats.size and @cats[i].mood is :strolling | :sitting | :riding
  }
}

// Lists the most urgent first: open doors, then cats in the road, and then those on the piano.
pub fn Trip.nuisances(self) -> List<Nuisance> {
  claim every nuisance: Nuisance { result.has(nuisance) == @is_bothered_by(nuisance) }

  var found = List<Nuisance>()
  if @is_over() { return found }
  for i, car in @cars {
    invariant every n: Nuisance {
      found.has(n) == (@is_bothered_by(n) and n is :door(j) and j < i)
    }

    if car.door == :open { found.push(:door(i)) }
  }

  for i, cat in reverse @cats {
    invariant every n: Nuisance {
      found.has(n) == (@is_bothered_by(n) and not (n is :cat(j) and j < i))
    }

    if cat.is_a_nuisance() { found.push(:cat(i)) }
  }

  found
}

pub fn Trip.shoo(edit self, nuisance: Nuisance) {
  claim identical(self, Trip { ..old self, cats: @cats, cars: @cars, events: @events })
  claim not @is_bothered_by(nuisance)
  claim if old @is_bothered_by(nuisance) and nuisance is :door(i) { @cars[i].door == :slammed }
  claim if not old @is_bothered_by(nuisance) { identical(self, old self) }

  if not @nuisances().has(nuisance) { return }
  match nuisance {
    :cat(i) => @cats[i].shoo()
    :door(i) => @cars[i].door = :slammed
  }

  @events.push(:shooed(nuisance))
}

pub fn Trip.advance(edit self, seconds: F64, wants_brake: Bool, wants_push: Bool = false) {
  // Short of the hall, only a crash, the last key or the curtain takes a piano off its boards.
  spec was_rolling = old @rig.pose.stance is :level | :tipping | :righting
  claim if was_rolling { @has_cause_for_any_stop(old self) }

  // The count and the clock are final once the trip is over. The speed's test only rules out NaN.
  spec was_over = old @is_over() and old @rig.speed >= 0.0
  claim if was_over { @has_ended_as(old self) }

  // The piano starts to tip only when its balance point is beyond its supports.
  spec was_tipping = old @rig.pose.stance == :tipping
  claim was_tipping or @has_cause_for_any_tipping()

  // No push begins unless it's asked for, or while the brake is held.
  claim if @is_pushing and not old @is_pushing { wants_push and not wants_brake }

  // Time alone takes hold of no board.
  claim @grip is none or @grip == old @grip

  count = (seconds / longest_tick).ceil().to_int_clamped(low: 1)
  tick = Tick.of(seconds / F64(count)) else return
  for _ in 0..count {
    invariant if was_over { @has_ended_as(old self) and @rig.speed >= 0.0 }

    // The prover can find these two by itself, but only by a long search.
    invariant if was_rolling { @has_cause_for_any_stop(old self) }
    invariant was_tipping or @has_cause_for_any_tipping()

    @brake.advance(tick, wants_brake and @rig.is_rolling())

    // The brake wins for as long as it's held, even once it has overheated.
    @is_pushing = wants_push and not wants_brake and @rig.is_rolling()

    // The clock goes first, so that a step which would end after the curtain is never rolled.
    if not @is_over() { @run_clock(tick) }
    if @is_over() { @unload(tick) } else { @roll(tick) }
  }
}

fn Trip.run_clock(edit self, seconds: Tick) {
  claim identical(self, Trip { ..old self, curtain: @curtain })
  claim has_gained_no_time(old @curtain, @curtain)

  if edit @curtain is some(curtain) {
    step = Duration.from_float_seconds(seconds) else panic("a tick is a short time")
    curtain.advance(step, @rig.is_rolling())
  }
}

// A piano that was pushed takes meters to stop, and a cat on its lid goes with it.
fn Trip.unload(edit self, seconds: Tick) {
  claim identical(self, Trip { ..old self, rig: @rig, cats: @cats })
  claim @rig.pose.stance == :carried and has_not_gone_back(old @rig.distance, @rig.distance)
  claim if old @rig.speed >= 0.0 {
    @rig.speed >= 0.0 and (@has_arrived() or not old @has_arrived())
  }

  @rig.unload(seconds)
  for edit cat in @cats {
    if cat.mood == :riding { cat.at += @rig.speed * seconds }
  }
}

spec fn stay_slammed(earlier: [Car], later: [Car]) -> Bool {
  later.size == earlier.size and every i, car in earlier {
    if car.door == :slammed { later[i].door == :slammed }
  }
}

spec fn has_gained_no_time(earlier: Curtain?, later: Curtain?) -> Bool {
  before = earlier else return later is none
  later is some(after)
    and after.left <= before.left
    and (before.cue != :missed or after.cue == :missed)
}

spec fn Trip.has_ended_as(self, earlier: Trip) -> Bool {
  @is_over() and identical(@keys, earlier.keys) and identical(@curtain, earlier.curtain)
}

spec fn Trip.has_cause_for_any_tipping(self) -> Bool {
  @rig.pose.stance != :tipping or is_beyond(@rig.balance, @rig.pose.end, @rig.boards)
}

spec fn Trip.has_cause_for_any_stop(self, earlier: Trip) -> Bool {
  is_on_its_way =
    @rig.distance < @street.length and @keys.working() > 0 and not @has_missed_curtain()
  @rig.pose.stance is :level | :tipping | :righting
    or @tally.crashes > earlier.tally.crashes
    or not is_on_its_way
}

// A broken key stays broken. A door costs five keys, a crash at least three, and nothing else any.
spec fn Trip.has_paid_for_mishaps_since(self, earlier: Trip) -> Bool {
  crashes = @tally.crashes - earlier.tally.crashes
  doors = @tally.doors_hit - earlier.tally.doors_hit
  most_left = max(earlier.keys.working() - 3 * crashes - 5 * doors, 0)
  crashes >= 0
    and doors >= 0
    and @keys.has_none_mended(earlier.keys)
    and if crashes == 0 { @keys.working() == most_left } else { @keys.working() <= most_left }
}

fn Trip.roll(edit self, seconds: Tick) {
  claim @has_paid_for_mishaps_since(old self)
  claim stay_slammed(old @cars, @cars)
  claim has_not_gone_back(old @rig.distance, @rig.distance)

  // A crash is counted exactly when the piano hits the road.
  claim @tally.crashes - old @tally.crashes
    == if @rig.pose.stance == :grounded and old @rig.pose.stance != :grounded { 1 } else { 0 }

  // A piano never crashes while its balance point is over its supports.
  claim if @tally.crashes > old @tally.crashes {
    is_beyond(@rig.balance, @rig.pose.end, @rig.boards)
  }

  claim @grip is none or @grip == old @grip
  claim @has_cause_for_any_tipping()
  claim if @rig.pose.tilt > old @rig.pose.tilt {
    is_beyond(@rig.balance, @rig.pose.end, @rig.boards)
  }

  // The balance point goes by the cats, the slope under the piano and its real change in speed.
  claim identical(
    @rig.balance,
    where_weight_falls(
      old @center_of_mass(),
      @street.slope_at(old @rig.distance),
      (@rig.speed - old @rig.speed) / seconds,
    ),
  )

  // The movers take the piano's weight off its boards only after a crash, once it has stopped.
  claim if @rig.pose.stance == :carried { old @rig.pose.stance is :grounded | :carried }
  claim if old @rig.pose.stance == :grounded and @rig.speed != 0.0 { @rig.pose.stance == :grounded }

  if @rig.distance > 0.0 { @tally.seconds += seconds }
  earlier = @rig.pose
  @rig.advance(seconds, @conditions())
  @notice_change_from(earlier)
  @tug()
  @cross_drains()
  @pass_cars(seconds)
  @meet_cats(seconds)
  if @is_delivered() { @events.push(:arrived) }
  if @is_over() { @release(:on_the_road(0.0, 0.5)) }
}

fn Trip.conditions(self) -> Conditions {
  Conditions {
    slope: @street.slope_at(@rig.distance),
    center: @center_of_mass(),
    is_braking: @brake.is_on,
    is_pushing: @is_pushing,
  }
}

fn Trip.notice_change_from(edit self, earlier: Pose) {
  stance = @rig.pose.stance
  if stance == earlier.stance { return }
  if stance == :grounded {
    @crash()
  } else if earlier.stance == :carried {
    @events.push(:set_off)
  } else if earlier.is_teetering() {
    @tally.saves += 1
    @events.push(:saved)
  }
}

// A crash costs three keys, and two more for each meter a second.
fn Trip.crash(edit self) {
  @tally.crashes += 1
  @events.push(:crashed(@rig.pose.end))
  @break_keys(3 + (2.0 * @rig.speed).round().to_int_clamped(0, key_count), @rig.pose.end)
}

// The piano travels treble first, and most of the damage is near the end that's hit.
fn Trip.break_keys(edit self, count: Size, end: End) {
  claim @keys.has_lost(count, old @keys)

  for _ in 0..count {
    depth = min(@rng.below(key_count), @rng.below(key_count))
    aim = if end == :front { key_count - 1 - depth } else { depth }
    if @keys.break_near(aim) is some(key) { @events.push(:key_broke(key)) }
  }
}

fn Trip.cross_drains(edit self) {
  // A snag moves no support until the next step.
  claim every end: End {
    is_beyond(@rig.balance, end, @rig.boards) == is_beyond(@rig.balance, end, old @rig.boards)
  }

  for edit drain in @drains {
    if not drain.is_raised { continue }
    id = @rig.snag(drain.at) else continue
    drain.is_raised = false
    if @rig.bears_weight(id) { @rig.jolt(snag_jolt) }
    @events.push(:snagged(drain.at))
  }
}

fn Trip.pass_cars(edit self, seconds: F64) {
  claim @has_paid_for_mishaps_since(old self) and @tally.crashes == old @tally.crashes
  claim stay_slammed(old @cars, @cars)

  for i in 0..@cars.size {
    if not @cars[i].advance(seconds, @rig.distance + nose, @rig.speed) { continue }
    @rig.jolt(door_jolt)
    @tally.doors_hit += 1
    @events.push(:hit_door(@cars[i].at))
    @break_keys(keys_lost_to_a_door, :front)
  }
}

// The jolt comes from the mover, who hauls on the rope at the sight of a cat in the air.
fn Trip.meet_cats(edit self, seconds: F64) {
  edge = @rig.distance + head_of_line(@rig.boards)
  piano = Oncoming { middle: @rig.distance, edge, speed: @rig.speed }
  for i in 0..@cats.size {
    if not @cats[i].advance(seconds, piano) { continue }
    @rig.jolt(cat_jolt)
    @events.push(:cat_jumped)

    // The lid isn't big enough for two.
    for edit earlier in @cats[..i] { earlier.shoo() }
  }
}
