import ./street { Route }

const pink: BoardId = 0
const yellow: BoardId = 1
const turquoise: BoardId = 2

// Runs the trip and the glove, and lists the boards that went from the hand into the line.
fn Glove.boards_fed(edit self, frames: Int, edit trip: Trip) -> List<BoardId> {
  var fed = List<BoardId>()
  for _ in 0..frames {
    trip.advance(0.02, false)
    held = trip.rig.held()
    @advance(0.02, edit trip)
    if held is some(id) and trip.rig.boards[id].place == :in_line { fed.push(id) }
  }

  fed
}

fn Glove.work(edit self, frames: Int, edit trip: Trip) { _ = @boards_fed(frames, edit trip) }

test "the glove holds on to a board until it's told to feed it" {
  var trip = Trip(:adagio, 1), glove = Glove()
  glove.feed()
  glove.work(100, edit trip)
  expect trip.grip is none and trip.tally.feeds == 0
  glove.snatch(edit trip)
  glove.work(100, edit trip)
  expect trip.rig.held() == some(2)
  glove.feed()
  glove.work(100, edit trip)
  expect trip.grip is none and trip.tally.feeds == 1
}

test "the glove is quick enough to deliver a perfect piano" (route: Route, seed: u16) {
  var trip = Trip(route, seed), glove = Glove()
  while not trip.is_over() {
    glove.snatch(edit trip)
    glove.feed()
    for nuisance in trip.nuisances() { trip.shoo(nuisance) }
    glove.work(5, edit trip)
  }

  expect trip.keys.working() == 88
}

test "the glove passes two handier boards for a tapped one, at eight meters a second" {
  var trip = Trip(:adagio, 1), glove = Glove()
  glove.tap(pink, edit trip)

  // It's 4.05 meters there, or 26 frames, and then 5.55 to the nose, or 35.
  expect glove.boards_fed(60, edit trip).is_empty()
  expect glove.boards_fed(1, edit trip) == [pink]
  expect glove.boards_fed(50, edit trip).is_empty()
  expect trip.rig.is_rolling() and from_the_back(trip.rig.boards, :loose) == [yellow, turquoise]
}

test "tapped boards are fed in turn, and tapping one again adds nothing" {
  var trip = Trip(:adagio, 1), glove = Glove()
  for id in [yellow, yellow, pink, turquoise, pink, yellow] {
    glove.tap(id, edit trip)
    glove.work(5, edit trip)
  }

  expect trip.rig.held() == some(yellow) and glove.waiting(trip) == [pink, turquoise]
  expect glove.boards_fed(1000, edit trip) == [yellow, pink, turquoise]
  expect not glove.is_busy()
}

test "a tapped board that's bearing weight stays put, and keeps its turn through a crash" {
  var trip = Trip(:adagio, 1), glove = Glove()
  glove.tap(pink, edit trip)
  glove.work(100, edit trip)
  glove.tap(pink, edit trip)
  while trip.tally.crashes == 0 { glove.work(1, edit trip) }
  expect trip.rig.bears_weight(pink) and trip.tally.feeds == 1
  for id in [turquoise, yellow] { glove.tap(id, edit trip) }
  expect glove.waiting(trip) == [pink, yellow]

  // The movers free pink while the glove is out for turquoise.
  expect glove.boards_fed(1000, edit trip) == [turquoise, pink, yellow]
}

// Feeds turquoise, taps it again under the nose, and gives the glove a second to get there.
fn after_stray_tap() -> (Trip, Glove) {
  var trip = Trip(:adagio, 5), glove = Glove()
  for frames in [75, 50] {
    glove.tap(turquoise, edit trip)
    glove.work(frames, edit trip)
  }

  expect trip.rig.bears_weight(turquoise) and trip.tally.feeds == 1
  (trip, glove)
}

test "a later tap goes ahead of a board that's bearing weight, which is fed once it's free" {
  var (trip, glove) = after_stray_tap()
  glove.tap(yellow, edit trip)
  expect glove.boards_fed(100, edit trip) == [yellow]
  while trip.rig.bears_weight(turquoise) { expect glove.boards_fed(1, edit trip).is_empty() }
  expect glove.boards_fed(1000, edit trip) == [turquoise] and not glove.is_busy()
}

test "the keyboard forgets the tap on a board that's bearing weight, and snatches the handiest" {
  var (trip, glove) = after_stray_tap()
  glove.snatch(edit trip)
  glove.feed()
  expect glove.boards_fed(100, edit trip) == [yellow] and not glove.is_busy()
  expect glove.boards_fed(1000, edit trip).is_empty()
}

test "the keyboard forgets the waiting taps, but not the board that the glove has set out for" {
  var trip = Trip(:adagio, 1), glove = Glove()
  for id in [yellow, pink] { glove.tap(id, edit trip) }
  glove.work(each(0, 10, 30), edit trip)
  glove.snatch(edit trip)
  expect glove.boards_fed(1000, edit trip) == [yellow] and not glove.is_busy()
}

test "taps wait behind a board that the keyboard has snatched" {
  var trip = Trip(:adagio, 1), glove = Glove()
  glove.snatch(edit trip)
  glove.work(50, edit trip)
  for id in [turquoise, pink] { glove.tap(id, edit trip) }
  expect glove.boards_fed(100, edit trip).is_empty()
  glove.feed()
  expect glove.boards_fed(1000, edit trip) == [turquoise, pink]
}

test "a board that's tapped as the keyboard reaches for it is fed once" {
  var trip = Trip(:adagio, 1), glove = Glove()
  glove.snatch(edit trip)
  if each(false, true) { glove.feed() }
  for id in [pink, turquoise] { glove.tap(id, edit trip) }
  expect glove.boards_fed(1000, edit trip) == [turquoise, pink]
}

test "a tap waits while another hand has a board" {
  var trip = Trip(:adagio, 1), glove = Glove()
  trip.grab(yellow)
  for id in [yellow, pink] { glove.tap(id, edit trip) }
  expect glove.boards_fed(100, edit trip).is_empty() and glove.waiting(trip) == [pink]
  trip.release(:at_the_nose)
  expect glove.boards_fed(1000, edit trip) == [pink]
}

test "whichever boards are tapped and when, each is fed once" (
  route: Route,
  seed: u16,
  taps: List<(BoardId, u8)>,
) {
  var trip = Trip(route, seed), glove = Glove()
  var owed = Set<BoardId>()
  for (id, frames) in taps {
    owed.add(id)
    glove.tap(id, edit trip)
    for fed in glove.boards_fed(frames, edit trip) { expect owed.swap_remove(fed) }
  }

  for fed in glove.boards_fed(1500, edit trip) { expect owed.swap_remove(fed) }
  expect owed.is_empty() or trip.is_over()
}

test "whichever boards are tapped and when, the earliest that's free is fed next, without delay" (
  route: Route,
  seed: u16,
  taps: List<(BoardId, u8)>,
) {
  var trip = Trip(route, seed), glove = Glove()
  var asked = List<BoardId>(), due: BoardId? = none, frames_due = 0
  for turn, (id, frames) in taps {
    if not asked.has(id) { asked.push(id) }
    glove.tap(id, edit trip)
    for frame in 0..=if turn == taps.size - 1 { 1500 } else { Int(frames) } {
      if frame > 0 { trip.advance(0.02, false) }
      if trip.is_over() { return }
      if due is none or due is some(board) and trip.rig.bears_weight(board) {
        due = asked.first_where(board => not trip.rig.bears_weight(board))
        frames_due = 0
      }

      if frame == 0 { continue }
      (held, feeds) = (trip.rig.held(), trip.tally.feeds)
      glove.advance(0.02, edit trip)
      if trip.tally.feeds > feeds {
        expect held is not none and held == due
        asked.retain(board => some(board) != held)
        due = none
      }

      // No board is more than ten meters from the glove, or then from the front.
      frames_due += 1
      expect due is none or frames_due < 125
    }
  }
}
