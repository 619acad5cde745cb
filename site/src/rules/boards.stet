// The five skateboards, and how they slip, snag and veer.
import ./point { approach }
import ./rulebook { is_hand_unchanged, is_nose_supported, is_support }

pub const board_count = 5
pub const board_length = 0.84
pub const board_height = 0.3

// An offset is a distance in meters along the road from the piano's middle, and is positive ahead.
// These are the two ends of the piano's base.
pub const nose = 1.5
pub const tail = -1.5

// A mover sweeps stray boards along at this offset, so none is ever left behind.
pub const broom = -4.5

// Even the narrowest window shows this far ahead.
const farthest_drop = 5.0

// A lane is a place across the road. The piano rides in lane 0, and this is the gutter.
pub const gutter = 1.0

// From this lane on, a board is clear of the piano.
const clear_lane = 0.3

// Boards that have bumped into each other are this far apart, middle to middle.
const spacing = 0.9

// A board falls this many meters behind for each meter that the piano travels.
const dry_slip = 0.24
const wet_slip = 0.34

// A drain holds a board still while the piano travels this many meters.
const snag_length = 0.45

// These are in lanes a second.
const gentle_veer = 0.36
const sharp_veer = 0.7

pub type BoardId = Int where 0 <= it < board_count

// An array can't grow or shrink, so there are always five boards.
pub type Boards = [Board; board_count]

// A board that's in line is under the piano, or is queued in front of it.
pub type Place = in_line | loose | held

pub data Board {
  place: Place,
  offset: F64,
  lane: F64 = 0.0,
  veer: F64 = 0.0,
  snag_left: F64 = 0.0,
  is_wet: Bool = false,
}

pub fn Board.front(self) -> F64 { @offset + board_length / 2.0 }
pub fn Board.back(self) -> F64 { @offset - board_length / 2.0 }

pub fn Board.is_under(self) -> Bool {
  claim result == is_support(self)

  @place == :in_line and @front() > tail and @back() < nose
}

pub fn count_in_line(boards: Boards) -> Int { boards.count(board => board.place == :in_line) }

// Lists the boards that are in one place, rearmost first.
pub fn from_the_back(boards: Boards, place: Place) -> List<BoardId> {
  claim every id: BoardId { result.has(id) == (boards[id].place == place) }

  var ids = List<BoardId>()
  for id in 0..board_count {
    if boards[id].place == place { ids.push(id) }
  }

  ids.sorted_by(id => boards[id].offset)
}

// The next board goes half under the nose, or in the queue's first opening if that place is taken.
// Half a board's length is opening enough, since `slip` spaces the line out again.
pub fn feed_offset(boards: Boards) -> F64 {
  claim result == nose or is_nose_supported(boards)

  var offset = nose
  for id in from_the_back(boards, :in_line) {
    if boards[id].back() < offset { offset = max(offset, boards[id].offset + spacing) }
  }

  offset
}

// This is the first offset that's clear of both the piano and its whole queue.
pub fn head_of_line(boards: Boards) -> F64 {
  foremost = from_the_back(boards, :in_line).last() else return nose
  max(nose, boards[foremost].offset + spacing)
}

// Lets the line fall behind while the piano travels. Each board pushes the ones behind it.
pub fn slip(edit boards: Boards, travel: F64) {
  claim is_hand_unchanged(old boards, boards)

  var limit = F64.infinity()
  for id in from_the_back(boards, :in_line).reversed() {
    boards[id].slip(travel, limit)
    limit = boards[id].offset - spacing
  }
}

fn Board.slip(edit self, travel: F64, limit: F64) {
  is_snagged = @snag_left > 0.0
  share = if is_snagged { 1.0 } else if @is_wet { wet_slip } else { dry_slip }
  @offset = min(@offset - share * travel, limit)
  if is_snagged { @snag_left -= travel }

  // A trip under the piano wipes a board dry.
  if is_snagged and @snag_left <= 0.0 {
    self = Board { place: :loose, offset: @offset, lane: 0.1, veer: sharp_veer }
  } else if @front() <= tail {
    self = Board { place: :loose, offset: @offset, veer: gentle_veer }
  }
}

// Snags the board that's rolling over a drain at this offset, if there is one.
pub fn snag(edit boards: Boards, drain: F64) -> BoardId? {
  id = try boards.find_where(b => b.place == :in_line and b.back() <= drain <= b.front() - 0.15)
  boards[id].snag_left = snag_length
  id
}

// Spaces the line evenly under a piano that's being held up. Returns true once it's in place.
pub fn line_up(edit boards: Boards, seconds: F64) -> Bool {
  claim is_hand_unchanged(old boards, boards)

  var is_in_place = true
  for rank, id in from_the_back(boards, :in_line) {
    goal = F64(rank) - 0.9
    edit board = boards[id]
    board.offset = approach(board.offset, goal, 4.0 * seconds)
    board.snag_left = 0.0
    if board.offset != goal { is_in_place = false }
  }

  is_in_place
}

// Loose boards lag behind and veer toward the gutter, until they're caught by the broom.
pub fn drift(edit boards: Boards, travel: F64, seconds: F64) {
  claim is_hand_unchanged(old boards, boards)

  for rank, id in from_the_back(boards, :loose) {
    edit board = boards[id]
    board.lane = min(board.lane + board.veer * seconds, gutter)
    if board.lane >= gutter { board.is_wet = true }

    // The broom's row reaches alongside the piano, so a board is only swept forward once it's
    // clear.
    rearmost = broom + spacing * (F64(rank) + 0.5)
    if board.offset >= rearmost {
      board.offset = approach(board.offset, rearmost, (0.3 + 0.4 * board.lane) * travel)
    } else if board.lane >= clear_lane {
      board.offset = approach(board.offset, rearmost, 6.0 * seconds)
    }
  }
}

// Sets a board down on the open road, where it's clear of the piano but still in view.
pub fn Board.set_down(edit self, offset: F64, lane: F64) {
  @place = :loose
  @offset = offset.clamp(broom, farthest_drop)
  @lane = lane.clamp(clear_lane, gutter)
  @veer = gentle_veer
}

// Leaves a board where it was picked up. One that came out of the line veers off from there.
pub fn Board.put_back(edit self) {
  @place = :loose
  if @lane < clear_lane { @veer = max(@veer, gentle_veer) }
}
