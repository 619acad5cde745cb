// Page tests of tapping a board.
import test_tabs { BrowserTab, css, wait }
import ./playing {
  Deck, advice, color, drag, feed_by_keyboard, feed_until, front, is_unmoved, point, press_on,
  rolling, start_game, start_tour, tap, touch,
}

with test_tabs

fn tap_each(tab: BrowserTab, decks: [Deck]) {
  for deck in decks { tap(tab, deck.x, deck.y) }
}

// Lists the decks that a row of pixels crosses, from the back. The glove can hide all but a tip.
fn decks_along(tab: BrowserTab, y: F64, from: Int, to: Int) -> List<Deck> {
  var found = List<Deck>()
  for x in from..to by 6 {
    paint = color(tab, F64(x), y)
    if Deck.all.first_where(it => it.paint == paint) is some(deck) and not found.has(deck) {
      found.push(deck)
    }
  }

  found
}

fn in_line(tab: BrowserTab) -> List<Deck> { decks_along(tab, 308.0, 290, 550) }

fn in_gutter(tab: BrowserTab) -> List<Deck> { decks_along(tab, 365.0, 150, 400) }

// A loose board lags behind a rolling piano, but keeps to its lane.
fn is_on_the_road(tab: BrowserTab, deck: Deck) -> Bool {
  decks_along(tab, deck.y, 150, 290).has(deck)
}

// Lists the boards that have a tag over the place where they started.
fn marked(tab: BrowserTab) -> List<Deck> {
  Deck.all.filter(deck => color(tab, deck.x - 10.0, deck.y - 28.0) == "#b8f5cf")
}

// Whether any board under the piano has a tag.
fn is_line_marked(tab: BrowserTab) -> Bool {
  List.filled_by(40, i => color(tab, 290.0 + 5.0 * F64(i), 280.0)).has("#b8f5cf")
}

fn are_movers_waiting(tab: BrowserTab) -> Bool { advice(tab).ends_with("the movers will let go.") }

test "the glove feeds a tapped board, and leaves the two that it passes" {
  tab = start_game()
  tap_each(tab, [:pink])
  wait(300ms)
  expect is_unmoved(tab, :pink) and are_movers_waiting(tab)
  wait(1.7s)
  expect in_line(tab) == [:orange, :purple, :pink] and advice(tab) == rolling

  // They lag a little as the piano moves off.
  expect is_unmoved(tab, :yellow) and is_unmoved(tab, :turquoise)
}

test "a board can be tapped out from under a piano that's held up" {
  tab = start_game()
  tap_each(tab, [:orange])
  wait(2s)
  expect in_line(tab) == [:purple, :orange] and are_movers_waiting(tab)
}

test "four quick taps on three boards feed each once, in the order tapped" {
  set_time_limit(2m)
  tab = start_game()
  tab.key_down("space")
  for deck in [Deck.yellow, :pink, :turquoise, :pink] {
    tap_each(tab, [deck])
    wait(100ms)
  }

  expect marked(tab) == [:pink, :turquoise]

  // The three errands end after 1, 2.5 and 3.8 seconds, and a board then glides into place.
  wait(1.2s)
  expect in_line(tab) == [:orange, :purple, :yellow] and marked(tab) == [:turquoise]
  wait(1.5s)
  expect in_line(tab) == [:orange, :purple, :yellow, :pink]
  for time in [1s, 500ms] {
    wait(time)
    expect in_line(tab) == [:orange, :purple, :yellow, :pink, :turquoise] and advice(tab) == rolling
    expect marked(tab).is_empty()
  }
}

test "a press is a tap for up to 0.3 seconds and 10 pixels, and otherwise leaves its board behind" {
  set_time_limit(3m)
  (pixels, time, is_tap) = each(
    (6.0, 200ms, true),
    (10.0, 300ms, true),
    (11.0, 200ms, false),
    (0.0, 310ms, false),
    (0.0, 1s, false),
  )
  tab = start_game()
  press_on(tab, :pink)
  point(tab, Deck.pink.x + pixels, Deck.pink.y)
  wait(time)

  // Coming back doesn't make a drag a tap again.
  if not is_tap { point(tab, Deck.pink.x, Deck.pink.y) }
  tab.pointer_up()
  wait(2s)
  expect in_line(tab).has(:pink) == is_tap and in_gutter(tab).has(:pink) != is_tap
}

test "a flick to the front feeds its board at once, and only once" {
  tab = start_game()
  press_on(tab, :pink)
  point(tab, front.0, front.1)
  wait(200ms)
  tab.pointer_up()
  for time in [300ms, 1.5s] {
    wait(time)
    expect in_line(tab) == [:orange, :purple, :pink] and advice(tab) == rolling
  }
}

test "a press picks its board up at once, or once it's no tap if the glove is busy" {
  (is_busy, tab) = (each(false, true), start_game())
  if is_busy { tap_each(tab, [:turquoise]) }
  point(tab, 177.0, 385.0)
  tab.pointer_down()
  wait(100ms)
  expect is_unmoved(tab, :pink) == is_busy
  wait(300ms)
  expect color(tab, 177.0, 385.0) == Deck.pink.paint
}

test "a second tap that begins while its board is carried adds nothing, though it ends later" {
  tab = start_game()
  tap_each(tab, [:pink])
  wait(1.2s)
  tab.pointer_down()
  expect not in_line(tab).has(:pink)
  wait(200ms)
  tab.pointer_up()
  wait(600ms)
  expect in_line(tab) == [:orange, :purple, :pink] and advice(tab) == rolling
}

test "a tap on a carried board doesn't send for the board that it's passing" {
  tab = start_game()
  tap_each(tab, [:pink])
  wait(1.1s)
  expect decks_along(tab, 303.0, 330, 410).has(:pink)
  tap(tab, 375.0, 303.0)
  wait(100ms)
  expect marked(tab).is_empty()
  wait(800ms)
  expect in_line(tab) == [:orange, :purple, :pink] and advice(tab) == rolling
}

test "a tap on the tip of a carried board adds nothing, but one on a board that's clear of it does" {
  set_time_limit(3m)
  ((time, x), taps_yellow) = (each((1s, 385.0), (880ms, 335.0)), each(false, true))
  tab = start_game()
  tab.set_frame_rate(50)
  wait(100ms)
  tap_each(tab, [:pink])
  wait(time)
  expect color(tab, x, 302.0) == Deck.pink.paint
  if taps_yellow { tap_each(tab, [:yellow]) } else { tap(tab, x, 302.0) }
  wait(40ms)
  expect marked(tab) == if taps_yellow { [:yellow] } else { [] }
  tab.set_frame_rate(10)
  wait(2s)
  expect in_line(tab).filter(deck => deck != :orange)
    == if taps_yellow { [:purple, :pink, :yellow] } else { [:purple, :pink] }
  expect advice(tab) == rolling and not is_line_marked(tab)
}

test "a drag drops the glove's board, and forgets the waiting taps" {
  tab = start_game()
  tab.key_down("space")
  tap_each(tab, [:yellow, :pink])
  wait(600ms)
  expect marked(tab) == [:pink] and not is_unmoved(tab, :yellow)
  drag(tab, Deck.turquoise.start(), front)
  wait(100ms)
  expect marked(tab).is_empty()
  wait(2.9s)
  expect in_line(tab) == [:orange, :purple, :turquoise]
  expect in_gutter(tab) == [:yellow] and is_unmoved(tab, :pink)
}

test "the left arrow forgets the waiting taps" {
  tab = start_game()
  tab.key_down("space")
  tap_each(tab, [:yellow, :pink])
  tab.press("left")
  wait(100ms)
  expect marked(tab).is_empty()
  wait(2.9s)
  expect in_line(tab) == [:orange, :purple, :yellow] and is_unmoved(tab, :pink)
}

// Feeds turquoise, and taps it again once it's under the nose.
fn start_with_stray_tap() -> BrowserTab {
  tab = start_game()
  tap_each(tab, [:turquoise])
  wait(1.5s)
  tap(tab, 428.0, 308.0)
  tab
}

test "later taps go ahead of a board that's bearing weight, which is fed once it slips out" {
  set_time_limit(2m)
  tab = start_with_stray_tap()
  tap_each(tab, [:yellow, :pink])
  wait(5s)
  expect tab.texts(css(".key-count b")) == ["88"]
  expect in_line(tab) == [:turquoise, :yellow, :pink] and is_line_marked(tab)

  // The street has begun to slope by now.
  wait(2.5s)
  expect decks_along(tab, 315.0, 400, 480) == [:turquoise] and not is_line_marked(tab)
}

test "the glove lets go of a board that's bearing weight for a later tap, or for the left arrow" {
  set_time_limit(2m)
  (uses_keys, tab) = (each(false, true), start_with_stray_tap())
  wait(1s)
  if uses_keys { feed_by_keyboard(tab) } else { tap_each(tab, [:yellow]) }
  wait(2s)
  expect in_line(tab).last() == some(:yellow) and is_line_marked(tab) != uses_keys
  expect (advice(tab) == rolling) == uses_keys
}

test "taps outlast a pause, but not starting over" {
  set_time_limit(2m)
  (starts_over, tab) = (each(false, true), start_game())
  tap_each(tab, [:yellow, :pink])
  tab.press("escape")
  tab.set_frame_rate(1)
  wait(1m)
  expect Deck.all.all(deck => is_unmoved(tab, deck))
  tab.set_frame_rate(10)
  wait(1s)
  tab.click(if starts_over { "Start over" } else { "Resume" })
  wait(100ms)
  expect marked(tab) == if starts_over { [] } else { [:pink] }
  wait(2.9s)
  if starts_over {
    expect Deck.all.all(deck => is_unmoved(tab, deck)) and are_movers_waiting(tab)
  } else {
    expect in_line(tab) == [:orange, :purple, :yellow, :pink]
  }
}

test "two fingers' taps can overlap" {
  tab = start_game()
  touch(tab, :pink)
  touch(tab, :turquoise, finger: 2)
  tab.finger_up()
  tab.finger_up(finger: 2)
  wait(3s)
  expect in_line(tab) == [:orange, :purple, :pink, :turquoise]
}

test "a finger can drag the board that it was pressing when another lifted from a tap" {
  set_time_limit(2m)
  (head_start, tab) = (each(0.0, 50.0), start_game())
  touch(tab, :pink)
  wait(100ms)
  touch(tab, :turquoise, finger: 2)
  tab.finger_move(css("canvas"), Deck.turquoise.x, Deck.turquoise.y - head_start, finger: 2)
  wait(100ms)
  tab.finger_up()
  tab.finger_move(css("canvas"), 300.0, 100.0, finger: 2)
  wait(200ms)
  expect color(tab, 300.0, 100.0) == Deck.turquoise.paint and marked(tab).is_empty()
  tab.finger_move(css("canvas"), front.0, front.1, finger: 2)
  tab.finger_up(finger: 2)
  wait(2s)
  expect in_line(tab) == [:orange, :purple, :turquoise] and advice(tab) == rolling
  expect is_unmoved(tab, :pink) and marked(tab).is_empty() and not is_line_marked(tab)
}

// What a finger on a board has done by the time that another lifts from a tap.
type HeadStart = nothing | strayed | left_the_road

test "after any tap, whichever finger is still on a board can drag it, like any drag" {
  set_time_limit(5m)
  (is_glove_busy, tab) = (each(false, true), start_game())
  head_start = each(HeadStart.nothing, :strayed, :left_the_road)

  // Finger 1 taps pink, finger 2 drags turquoise, and finger 3 only rests on purple.
  for order in [[1, 2, 0], [2, 1, 0], [1, 3, 2], [1, 2, 3]] {
    // If it came first and has moved, that's a real drag, and the tap waits for it.
    if order[0] == 2 and head_start != :nothing { continue }
    if is_glove_busy { tap_each(tab, [:yellow]) }
    for finger in order.filter(finger => finger > 0) {
      deck = [Deck.pink, :turquoise, :purple][finger - 1]
      touch(tab, deck, finger: finger)
    }

    match head_start {
      :nothing => {}
      :strayed => tab.finger_move(css("canvas"), 278.0, 336.0, finger: 2)
      :left_the_road => tab.finger_move(css("canvas"), 300.0, 100.0, finger: 2)
    }

    tab.finger_up()
    if head_start != :left_the_road { tab.finger_move(css("canvas"), 300.0, 100.0, finger: 2) }
    wait(400ms)
    expect color(tab, 300.0, 100.0) == Deck.turquoise.paint and marked(tab).is_empty()
    expect [Deck.pink, :yellow, :purple].all(deck => is_unmoved(tab, deck))
    if order.has(3) { tab.finger_up(finger: 3) }
    tab.finger_up(finger: 2)
    tab.press("escape")
    tab.click("Start over")
    wait(1s)
  }
}

test "a second finger can't drag while the first has a board in the air" {
  tab = start_game()
  touch(tab, :pink)
  tab.finger_move(css("canvas"), 200.0, 100.0)
  touch(tab, :turquoise, finger: 2)
  tab.finger_move(css("canvas"), front.0, front.1, finger: 2)
  tab.finger_up(finger: 2)
  wait(1s)
  expect color(tab, 200.0, 100.0) == Deck.pink.paint and is_unmoved(tab, :turquoise)
  expect marked(tab).is_empty() and are_movers_waiting(tab)
}

test "a second finger's tap waits for the end of a drag" {
  tab = start_game()
  touch(tab, :pink)
  tab.finger_move(css("canvas"), 200.0, 100.0)
  touch(tab, :yellow, finger: 2)
  tab.finger_up(finger: 2)
  wait(1s)
  expect color(tab, 200.0, 100.0) == Deck.pink.paint and is_unmoved(tab, :yellow)
  expect marked(tab) == [:yellow]
  tab.finger_move(css("canvas"), front.0, front.1)
  tab.finger_up()
  wait(1.5s)
  expect in_line(tab) == [:orange, :purple, :pink, :yellow]
}

test "during a drag, the left arrow forgets a second finger's tap, and leaves the board in hand" {
  tab = start_game()
  touch(tab, :pink)
  tab.finger_move(css("canvas"), 200.0, 100.0)
  touch(tab, :yellow, finger: 2)
  tab.finger_up(finger: 2)
  wait(200ms)
  expect marked(tab) == [:yellow]
  tab.press("left")
  wait(200ms)
  expect marked(tab).is_empty() and color(tab, 200.0, 100.0) == Deck.pink.paint
  tab.finger_move(css("canvas"), front.0, front.1)
  tab.finger_up()
  wait(2s)
  expect in_line(tab) == [:orange, :purple, :pink] and is_on_the_road(tab, :yellow)
}

test "a touch that's canceled while the glove is busy is no tap, and earlier taps still count" {
  tab = start_game()
  tap_each(tab, [:yellow, :pink])
  wait(200ms)
  touch(tab, :turquoise)
  wait(100ms)
  tab.cancel_touch()
  wait(3s)
  expect in_line(tab) == [:orange, :purple, :yellow, :pink] and is_on_the_road(tab, :turquoise)
}

test "a canceled touch on a board lets go of the brake, whether or not it had picked the board up" {
  (is_glove_busy, tab) = (each(false, true), start_game())
  feed_by_keyboard(tab)
  tab.key_down("space")
  wait(1.5s)
  if is_glove_busy { tap_each(tab, [:yellow]) }
  touch(tab, :pink)
  wait(100ms)
  expect tab.attribute("Brake", "aria-pressed") == "true"
  tab.cancel_touch()
  wait(100ms)
  expect tab.attribute("Brake", "aria-pressed") == "false"
}

test "a right click neither moves a board nor sends the glove" {
  tab = start_game()
  point(tab, Deck.pink.x, Deck.pink.y)
  tab.right_click(css("canvas"))
  wait(2s)
  expect Deck.all.all(deck => is_unmoved(tab, deck)) and are_movers_waiting(tab)
}

test "a tap on a board that another finger is carrying adds nothing" {
  tab = start_game()
  touch(tab, :pink)
  tab.finger_move(css("canvas"), 365.0, 305.0)
  wait(300ms)
  expect color(tab, 385.0, 302.0) == Deck.pink.paint
  tab.finger_down(css("canvas"), 385.0, 302.0, finger: 2)
  tab.finger_up(finger: 2)
  wait(100ms)
  expect marked(tab).is_empty()
}

test "on a phone, one finger holds Push while another taps a board in the gutter" {
  tab = start_tour()
  drag(tab, (42.0, 428.0), (42.0, 460.0))
  drag(tab, (99.0, 421.0), (216.0, 405.0))
  tab.finger_down("Push", 40.0, 20.0)
  wait(500ms)
  expect color(tab, 42.0, 438.0) == Deck.pink.paint and advice(tab) == rolling
  tab.finger_down(css("canvas"), 42.0, 438.0, finger: 2)
  tab.finger_up(finger: 2)
  wait(1.5s)
  expect advice(tab) == "A board that's been in the gutter is wet, and slips out sooner."
  expect tab.attribute("Push", "aria-pressed") == "true"
}

test "a tap on a cat with a loose board beside it shoos the cat, and sends no board" {
  set_time_limit(2m)
  tab = start_game()
  feed_until(tab, () => advice(tab) == "Tap the car door to slam it shut.")
  tab.press("up")
  feed_until(tab, () => advice(tab) == "Tap the cat to shoo it.")
  wait(1.3s)
  drag(tab, (260.0, 335.0), (620.0, 360.0))
  wait(200ms)
  expect color(tab, 610.0, 350.0) == Deck.yellow.paint and advice(tab) == "Tap the cat to shoo it."

  // This is on the cat, and 0.8 meters from the board.
  tap(tab, 640.0, 325.0)
  expect advice(tab) == rolling
  wait(1.5s)
  expect color(tab, 511.0, 368.0) == Deck.yellow.paint
}

test "taps that are left over at a hall don't carry into the next street" {
  set_time_limit(5m)
  tab = start_tour()
  tab.key_down("down")
  while tab.texts(css(".distance b")) is not ["3 m" | "2 m" | "1 m"] {
    feed_by_keyboard(tab)
    wait(300ms)
  }

  // The board under the piano's middle can't come free before the hall.
  tap(tab, 169.0, 404.0)
  wait(3s)
  tab.key_up("down")
  tab.click("Next hall (65 seconds)")
  tab.resize(1000, 500)
  wait(2s)
  expect Deck.all.all(deck => is_unmoved(tab, deck)) and are_movers_waiting(tab)
  expect marked(tab).is_empty()
}
