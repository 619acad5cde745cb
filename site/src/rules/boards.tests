import ./fixtures { line_of }

test "a board is under the piano while it's in line, and any part of it is beneath the base" {
  for (offset, is_under) in [(-1.93, false), (-1.91, true), (1.91, true), (1.93, false)] {
    expect Board { place: :in_line, offset }.is_under() == is_under
  }

  for place in [Place.loose, :held] { expect not Board { place, offset: 0.0 }.is_under() }
}

test "boards slip backward, and come loose once they're clear of the tail" {
  var boards = line_of([-1.6, 1.0])
  slip(edit boards, 1.0)
  expect boards[0].is_under() and boards[1].offset.is_near(0.76, 1e-9)
  slip(edit boards, 0.5)
  expect boards[0].place == :loose and boards[1].place == :in_line
}

test "a wet board slips faster, and shoves the one behind it" {
  var boards = line_of([0.1, 1.0])
  boards[1].is_wet = true
  slip(edit boards, 1.0)
  expect boards[1].offset.is_near(0.66, 1e-9) and boards[0].offset.is_near(-0.24, 1e-9)
}

test "a drain holds a board still, and then throws it out of line" {
  var boards = line_of([-1.0, 1.0])
  expect snag(edit boards, 2.0) is none
  expect snag(edit boards, 1.2) == some(1)
  slip(edit boards, 0.25)
  expect boards[1].offset == 0.75 and boards[1].is_under()
  slip(edit boards, 0.25)
  expect boards[1].place == :loose and boards[0].is_under()
  drift(edit boards, 0.0, 1.0)
  expect boards[1].lane.is_near(0.8, 1e-9) and not boards[1].is_wet
}

test "stray boards end up wet in the gutter, in a row ahead of the broom" {
  var boards = line_of([-1.8, -0.9, 0.0, 0.9, 1.8])
  for _ in 0..1000 {
    slip(edit boards, 0.03)
    drift(edit boards, 0.03, 0.01)
  }

  for rank, board in boards.sorted_by(board => board.offset) {
    expect board.is_wet and board.lane == gutter
    expect board.offset.is_near(-4.05 + 0.9 * F64(rank), 1e-9)
  }
}

test "a fourth board that slips out stays behind the piano until it has veered aside" {
  var boards = line_of([-1.9, 1.0])
  slip(edit boards, 0.1)
  for _ in 0..20 { drift(edit boards, 0.02, 0.01) }
  expect boards[0].lane < 0.1 and boards[0].front() <= -1.5
}

test "a board is fed at the nose, unless another is in the way" {
  expect feed_offset(line_of([])) == 1.5
  expect feed_offset(line_of([0.0])) == 1.5
  expect feed_offset(line_of([1.5, 0.0])) == 2.4
}

test "a board is fed into the first gap in the queue, and the line makes room for it" {
  expect feed_offset(line_of([0.0, 4.0])) == 1.5
  expect feed_offset(line_of([1.5, 3.3])) == 2.4
  expect feed_offset(line_of([1.5, 2.6])) == 3.5
  var boards = line_of([1.5, feed_offset(line_of([1.5, 3.0])), 3.0])
  slip(edit boards, 0.0)
  expect boards[1].offset.is_near(2.1, 1e-9) and boards[0].offset.is_near(1.2, 1e-9)
}

test "a board that's dropped lands in view and clear of the piano, and heads for the gutter" {
  var boards = line_of([0.0, 0.0, 0.0])
  boards[0].set_down(2.0, 0.5)
  boards[1].set_down(30.0, -3.0)
  boards[2].set_down(-30.0, 3.0)
  expect boards[..3].map(b => (b.offset, b.lane)) == [(2.0, 0.5), (5.0, 0.3), (-4.5, 1.0)]
  drift(edit boards, 0.0, 1.5)
  expect boards[..3].map(board => board.is_wet) == [true, false, true]
}
