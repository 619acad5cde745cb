// A glove that moves boards for someone who taps them or plays by keyboard. It takes about as long
// over a board as a hand on a mouse does.
import ./boards { BoardId, feed_offset, from_the_back }
import ./point { approach }
import ./rulebook { is_loaded }
import ./trip { Trip }

// This is in meters a second.
const glove_speed = 8.0

// The keyboard has the handiest board fetched and then delivered. A tap has its own board brought.
pub type Errand = rest | fetch | deliver | bring(BoardId)

pub type Glove {
  pub readonly offset: F64 = 0.0,
  pub readonly lane: F64 = 0.5,
  pub readonly errand: Errand = :rest,
  // The tapped boards that it hasn't set out for yet, in the order tapped.
  pub readonly waiting: List<BoardId> = [],
}
  // However often a board is tapped, it's never owed two feeds.
  claim every later in 0..@waiting.size {
    every earlier in 0..later { @waiting[earlier] != @waiting[later] }
  }
  claim if @errand is :bring(id) { not @waiting.has(id) }

pub fn Glove.new() -> Glove { Glove {} }

// The tapped boards that have yet to be fed, in turn.
spec fn Glove.owed(self) -> [BoardId] {
  if @errand is :bring(id) { [id] + @waiting } else { @waiting }
}

spec fn is_free(id: BoardId, trip: Trip) -> Bool {
  not is_loaded(trip.rig.boards[id], trip.rig.pose)
}

// The free board that the glove has set out for, or else the earliest tapped one that's free.
spec fn Glove.is_due(self, id: BoardId, trip: Trip) -> Bool {
  if @errand is :bring(chosen) and is_free(chosen, trip) { return id == chosen }
  @owed().first_where(tapped => is_free(tapped, trip)) == some(id)
}

spec fn Glove.waits_for_board_in_hand(self, trip: Trip) -> Bool {
  trip.grip is some(id) and @waiting.has(id)
}

pub fn Glove.is_busy(self) -> Bool { @errand != :rest or not @waiting.is_empty() }

pub fn Glove.is_spoken_for(self, id: BoardId, trip: Trip) -> Bool {
  @waiting.has(id) or @errand == :bring(id) or trip.grip == some(id)
}

pub fn Glove.send_for(edit self, id: BoardId, trip: Trip) {
  spec adds_nothing = (old self).owed().has(id) or trip.grip == some(id)
  claim if adds_nothing { identical(self, old self) } else { @owed() == (old self).owed() + [id] }

  if @is_spoken_for(id, trip) { return }
  @waiting.push(id)
  @take_next_tap(trip)
}

// If the glove is at rest and something has hold of a board, that's a drag, which it waits out.
fn Glove.take_next_tap(edit self, trip: Trip) {
  if @errand == :rest and trip.grip is none and not @waiting.is_empty() {
    @errand = :bring(@waiting.remove(0))
  }
}

pub fn Glove.fetch(edit self) {
  claim @waiting.is_empty() and (old @errand == :rest or @errand == old @errand)

  @waiting.clear()
  if @errand == :rest { @errand = :fetch }
}

// A glove that's still on its way to a board gets it first.
pub fn Glove.deliver(edit self) {
  if @errand == :fetch { @errand = :deliver }
}

pub fn Glove.advance(edit self, seconds: F64, edit trip: Trip) {
  spec was_owed = (old self).owed()
  spec is_for_taps = old @errand is :rest | :bring(_)
  spec fed_before = old trip.tally.feeds

  // Only the keyboard or a drag can keep the glove from a tapped board that's free.
  spec is_dragged = old @errand == :rest and old trip.grip is not none
  claim every id: BoardId {
    if is_for_taps and not is_dragged and (old self).is_due(id, old trip) {
      @errand == :bring(id) or trip.tally.feeds > fed_before
    }
  }

  // Unless the keyboard sent it, the glove moves no board but the one whose turn it is.
  claim if is_for_taps {
    every id: BoardId {
      was_owed.first() == some(id) or identical(trip.rig.boards[id], old trip.rig.boards[id])
    }
  }

  // Feeding that board uses up its tap, and nothing else does.
  claim if is_for_taps and trip.tally.feeds == fed_before { @owed() == was_owed }
  claim if is_for_taps and trip.tally.feeds != fed_before {
    trip.tally.feeds == fed_before + 1
      and was_owed.size > 0
      and trip.rig.boards[was_owed[0]].place == :in_line
      and @owed() == was_owed[1..]
  }

  // Even when the keyboard sent it, the glove isn't left to go back for a board that it just fed.
  claim if not (old self).waits_for_board_in_hand(old trip) {
    not @waits_for_board_in_hand(trip)
      and if trip.tally.feeds != fed_before and old trip.grip is some(id) { not @owed().has(id) }
  }

  @take_next_tap(trip)
  id = match @errand {
    :rest => return
    :bring(tapped) => tapped
    :fetch | :deliver => trip.grip else handiest_board(trip)
  }

  board = trip.rig.boards[id]
  if board.place != :held {
    if @move_to(board.offset, board.lane, seconds) { @take_hold(id, edit trip) }
  } else if @errand != :fetch and @move_to(feed_offset(trip.rig.boards), 0.0, seconds) {
    trip.release(:at_the_nose)
    @errand = :rest
  }
}

// The keyboard may choose a board that's waiting. One feed then has to do for both.
fn Glove.take_hold(edit self, id: BoardId, edit trip: Trip) {
  trip.grab(id)
  if @waiting.find(id) is some(turn) { @errand = :bring(@waiting.remove(turn)) }
}

// Makes the moves that a good player would, for the trip that plays behind the title card.
pub fn Glove.take_charge(edit self, edit trip: Trip) {
  @errand = :deliver
  for i, car in copy trip.cars {
    if car.at - trip.rig.distance < 4.0 { trip.shoo(:door(i)) }
  }
}

// Gives a trip that has got as far as its first hill.
pub fn trip_in_progress() -> Trip {
  var trip = Trip(:allegro, 7), glove = Glove()
  while trip.rig.distance < 16.0 {
    glove.take_charge(edit trip)
    glove.advance(0.05, edit trip)
    trip.advance(0.05, false)
  }

  _ = trip.take_events()
  trip
}

// Returns true once the glove is there.
fn Glove.move_to(edit self, offset: F64, lane: F64, seconds: F64) -> Bool {
  @offset = approach(@offset, offset, glove_speed * seconds)
  @lane = approach(@lane, lane, 0.5 * glove_speed * seconds)
  @offset == offset and @lane == lane
}

// Chooses the foremost loose board, or else the one that will slip out next.
fn handiest_board(trip: Trip) -> BoardId {
  from_the_back(trip.rig.boards, :loose).last() else from_the_back(trip.rig.boards, :in_line)[0]
}
