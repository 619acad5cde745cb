// A glove that moves boards for someone who taps them or plays by keyboard. It takes about as long
// over a board as a hand on a mouse does.
import ./boards { BoardId, feed_offset, from_the_back }
import ./point { approach }
import ./rulebook { is_loaded }
import ./trip { Trip }

// This is in meters a second.
const glove_speed = 8.0

// An errand is named for the move that asked for it. To snatch is to get the handiest board and
// hold it, to feed is to take that one on to the front, and a tap has its own board got and fed.
pub type Errand = rest | snatch | feed | tap(BoardId)

pub type Glove {
  pub readonly offset: F64 = 0.0,
  pub readonly lane: F64 = 0.5,
  pub readonly errand: Errand = :rest,
  // The tapped boards that have yet to be fed, in the order tapped.
  taps: List<BoardId> = [],
}
  // However often a board is tapped, it's never owed two feeds.
  claim every later in 0..@taps.size {
    every earlier in 0..later { @taps[earlier] != @taps[later] }
  }
  claim if @errand is :tap(id) { @taps.has(id) }

pub fn Glove.new() -> Glove { Glove {} }

spec fn is_free(id: BoardId, trip: Trip) -> Bool {
  not is_loaded(trip.rig.boards[id], trip.rig.pose)
}

// The free board that the glove has set out for, or else the earliest tapped one that's free.
spec fn Glove.is_due(self, id: BoardId, trip: Trip) -> Bool {
  if @errand is :tap(chosen) and is_free(chosen, trip) { return id == chosen }
  @taps.first_where(tapped => is_free(tapped, trip)) == some(id)
}

// The tapped boards that are marked, in turn. One that's bearing weight is, even in the glove's
// grip.
pub fn Glove.waiting(self, trip: Trip) -> List<BoardId> {
  @taps.filter(id => @errand != :tap(id) or trip.rig.bears_weight(id))
}

pub fn Glove.is_busy(self) -> Bool { @errand != :rest or not @taps.is_empty() }

pub fn Glove.is_spoken_for(self, id: BoardId, trip: Trip) -> Bool {
  @taps.has(id) or trip.grip == some(id)
}

pub fn Glove.tap(edit self, id: BoardId, edit trip: Trip) {
  spec adds_nothing = (old @taps).has(id) or old trip.grip == some(id)
  claim if adds_nothing { identical(self, old self) } else { @taps == old @taps + [id] }
  claim identical(trip.rig, old trip.rig)

  if @is_spoken_for(id, trip) { return }
  @taps.push(id)
  @choose_tap(edit trip)
}

// The glove holds on to a board that's bearing weight only for want of a free one. If it's at rest
// and something has hold of a board, that's a drag, which it waits out.
fn Glove.choose_tap(edit self, edit trip: Trip) {
  claim identical(trip.rig, old trip.rig) and trip.tally.feeds == old trip.tally.feeds
  claim if @errand is :tap(id) and is_free(id, trip) { (old self).is_due(id, old trip) }

  if not (@is_stuck(trip) or (@errand == :rest and trip.grip is none)) { return }
  next = @taps.first_where(id => not trip.rig.bears_weight(id)) else @taps.first() else return
  if @errand != :tap(next) { @give_up(edit trip) }
  @errand = :tap(next)
}

fn Glove.is_stuck(self, trip: Trip) -> Bool { @errand is :tap(id) and trip.rig.bears_weight(id) }

fn Glove.give_up(edit self, edit trip: Trip) {
  if @errand is :tap(id) and trip.grip == some(id) { trip.release(:where_it_was) }
  @errand = :rest
}

pub fn Glove.snatch(edit self, edit trip: Trip) {
  // Every tap is forgotten, but for a free board that the glove has set out for.
  claim match old @errand {
    :tap(id) if is_free(id, old trip) => @errand == :tap(id)
      and every tapped in @taps { tapped == id }
    :feed => @errand == :feed and @taps.is_empty()
    else => @errand == :snatch and @taps.is_empty()
  }

  claim identical(trip.rig, old trip.rig)

  if @is_stuck(trip) { @give_up(edit trip) }
  @taps = if @errand is :tap(id) { [id] } else { [] }
  if @errand == :rest { @errand = :snatch }
}

// A glove that's still on its way to a board gets it first.
pub fn Glove.feed(edit self) {
  if @errand == :snatch { @errand = :feed }
}

pub fn Glove.advance(edit self, seconds: F64, edit trip: Trip) {
  spec is_for_taps = old @errand is :rest | :tap(_)
  spec fed_before = old trip.tally.feeds

  // Only the keyboard or a drag can keep the glove from a tapped board that's free.
  spec is_dragged = old @errand == :rest and old trip.grip is not none
  claim every id: BoardId {
    if is_for_taps and not is_dragged and (old self).is_due(id, old trip) {
      @errand == :tap(id) or trip.tally.feeds > fed_before
    }
  }

  // Unless the keyboard sent it, the glove moves no board but the one whose turn it is.
  claim if is_for_taps {
    every id: BoardId {
      (old self).is_due(id, old trip) or identical(trip.rig.boards[id], old trip.rig.boards[id])
    }
  }

  // Feeding a board uses up its tap, and nothing else does, even when the keyboard sent the glove.
  claim if trip.tally.feeds == fed_before { @taps == old @taps }
  claim if trip.tally.feeds != fed_before {
    trip.tally.feeds == fed_before + 1
      and old trip.grip is some(id)
      and (not is_for_taps or (old self).is_due(id, old trip))
      and trip.rig.boards[id].place == :in_line
      and @taps == (old @taps).filter(tapped => tapped != id)
  }

  @choose_tap(edit trip)
  id = match @errand {
    :rest => return
    :tap(tapped) => tapped
    :snatch | :feed => trip.grip else handiest_board(trip)
  }

  prove if is_for_taps and is_free(id, trip) { (old self).is_due(id, old trip) }
  board = trip.rig.boards[id]
  if board.place != :held {
    if @move_to(board.offset, board.lane, seconds) { @take_hold(id, edit trip) }
  } else if @errand != :snatch and @move_to(feed_offset(trip.rig.boards), 0.0, seconds) {
    prove trip.rig.held() == some(id)
    trip.release(:at_the_nose)
    @errand = :rest
    @taps.retain(tapped => tapped != id)
  }
}

// The keyboard may choose a board that's waiting. One feed then has to do for both.
fn Glove.take_hold(edit self, id: BoardId, edit trip: Trip) {
  trip.grab(id)
  if @taps.has(id) { @errand = :tap(id) }
}

// Returns true once the glove is there.
fn Glove.move_to(edit self, offset: F64, lane: F64, seconds: F64) -> Bool {
  @offset = approach(@offset, offset, glove_speed * seconds)
  @lane = approach(@lane, lane, 0.5 * glove_speed * seconds)
  @offset == offset and @lane == lane
}

// Chooses the foremost loose board, or else the one that will slip out next.
fn handiest_board(trip: Trip) -> BoardId {
  from_the_back(trip.rig.boards, :loose).last() else from_the_back(trip.rig.boards, :in_line)[0]
}
