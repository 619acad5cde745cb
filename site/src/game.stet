// The state of the game that's being played.
import ./address { Address }
import ./camera { Camera }
import ./effects { Effects }
import ./layout
import ./motion { Motion }
import ./rules/boards { BoardId }
import ./rules/demo
import ./rules/glove { Glove }
import ./rules/itinerary { TourNumber }
import ./rules/music
import ./rules/point { Point }
import ./rules/street { Route }
import ./rules/tour { Tour }
import ./rules/trip { Drop, Event, Nuisance, Trip }
import ./saved
import ./sound

pub type Phase = title | playing | paused | finished

pub var phase = Phase.title
pub var trip = demo.trip_in_progress()
pub var motion = Motion(@trip)
pub var effects = Effects()

// The tour that the trip is part of, if it isn't a single one.
pub var tour: Tour? = none

var glove = Glove()

// The glove comes out for the keyboard or a tap, and goes when a drag takes over. Behind the title
// card, it plays by itself.
var is_glove_out = true

// The street or the tour that the page's link names, until it has been played.
pub var invitation = address.from_link()
pub var tour_invitation = address.tour_from_link()

var window_size = Window.size()

pub live camera =
  Camera(F64(@window_size.0), F64(@window_size.1), @trip.street.point_at(@trip.rig.distance))

// The trip changes in every frame, but a view that reads only this is left alone until a key
// breaks. Between a tour's streets, the tour has the piano.
pub live piano_keys = if @tour is some(tour) and tour.stage != :on_the_road {
  tour.keys
} else {
  @trip.keys
}

task follow_window {
  loop {
    await Window.wait_for(["resize"])
    @window_size = Window.size()
  }
}

// The count waits a moment, so that the player sees how the trip ended.
task finish {
  run while @phase == :playing and @trip.is_over()

  if edit @tour is some(tour) { tour.settle(@trip) }
  record_score()
  await sleep(1.5s)
  @phase = :finished
}

// A tour counts only once it has ended, and never toward a route's best.
fn record_score() {
  match @tour {
    none => saved.record(@trip.street.route, @trip.keys.working())
    some(played) => if played.stage is :ended(_) { saved.record_purse(played.purse) }
  }
}

pub fn start(route: Route) {
  sound.wake()
  if @invitation is some(sent) and sent.route == route {
    play(sent)
    @invitation = none
  } else {
    play(address.anywhere_on(route))
  }
}

pub fn start_tour() {
  sound.wake()
  play_tour(@tour_invitation.take() else address.any_tour())
}

pub fn current_address() -> Address {
  Address { route: @trip.street.route, seed: @trip.street.seed }
}

pub fn retry() {
  if @tour?.number is some(number) { play_tour(number) } else { play(current_address()) }
}

pub fn play(street: Address) { begin(:playing, Trip(street.route, street.seed)) }

pub fn play_tour(number: TourNumber) { set_out(Tour(number)) }

pub fn mend(count: Size) {
  if edit @tour is some(tour) { tour.mend(count) }
}

pub fn go_to_next_hall() {
  var onward = copy @tour else return
  onward.move_on()
  set_out(onward)
}

pub fn end_tour() {
  if edit @tour is some(tour) { tour.end() }
  record_score()
}

fn set_out(take on_tour: Tour) { begin(:playing, on_tour.new_trip(), new_tour: on_tour) }

pub fn show_title() { begin(:title, demo.trip_in_progress()) }

fn begin(first_phase: Phase, take new_trip: Trip, take new_tour: Tour? = none) {
  @phase = first_phase
  @trip = new_trip
  @tour = new_tour
  @glove = Glove()
  @is_glove_out = first_phase == :title
  @motion = Motion(@trip)
  @effects = Effects()
}

pub fn pause() {
  if @phase == :playing and not @trip.is_over() { @phase = :paused }
}

pub fn resume() { @phase = :playing }

pub fn advance(seconds: F64, pointer: Point?, wants_brake: Bool, wants_push: Bool) {
  if @phase == :paused or (@phase == :title and prefers_stillness()) { return }
  if @phase == :title and @trip.is_over() { show_title() }
  next_beat = music.beat_at(@trip.rig.distance)
  @trip.advance(seconds, wants_brake, wants_push: wants_push)
  if @phase == :title { demo.play(edit @glove, edit @trip) }
  @glove.advance(seconds, edit @trip)

  hand = if pointer is none and @is_glove_out {
    some(layout.glove_spot(@trip, @glove))
  } else {
    pointer
  }

  @motion.advance(seconds, @trip, hand)
  @effects.advance(seconds, @trip)
  events = @trip.take_events()
  for event in events { @effects.show(event, @trip) }
  if @phase == :playing { make_sounds(events, next_beat) }
}

fn make_sounds(events: [Event], next_beat: Int) {
  for event in events { sound.play(event) }
  for beat in next_beat..music.beat_at(@trip.rig.distance) {
    for key in music.keys_on(beat) { sound.strike(key, @trip.keys) }
  }
}

// Only the picture shakes. The pointer is still read through the steady camera.
pub fn shaken_camera() -> Camera {
  if prefers_stillness() { return @camera }
  Camera {
    ..@camera,
    focus: @camera.focus + Point(@effects.shake, 0.0).turned(55.0 * @motion.clock),
  }
}

fn prefers_stillness() -> Bool { Window.matches_media("(prefers-reduced-motion: reduce)") }

pub fn grab(id: BoardId) { @trip.grab(id) }

pub fn release(drop: Drop) { @trip.release(drop) }

pub fn shoo(nuisance: Nuisance) { @trip.shoo(nuisance) }

pub fn shown_glove() -> Glove? {
  if @is_glove_out { @glove } else { none }
}

pub fn is_glove_busy() -> Bool { @glove.is_busy() }

pub fn is_spoken_for(id: BoardId) -> Bool { @glove.is_spoken_for(id, @trip) }

pub fn is_on_carried_board(point: Point) -> Bool {
  @trip.rig.held() is some(id)
    and layout.is_on_carried_board(@trip, @motion.drawn_spot(@trip, id), point)
}

// The glove drops any board that it has, and the waiting taps go with it.
pub fn dismiss_glove() {
  if @glove.errand != :rest { @trip.release(:on_the_road(@glove.offset, @glove.lane)) }
  @glove = Glove()
  @is_glove_out = false
}

pub fn tap(id: BoardId) {
  @is_glove_out = true
  @glove.tap(id, edit @trip)
}

pub fn snatch() {
  @is_glove_out = true
  @glove.snatch(edit @trip)
}

pub fn feed() { @glove.feed() }
