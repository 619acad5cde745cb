// Helpers for page tests. Their pixels are worked out by hand, and not by the page's own camera.
import test_tabs { BrowserTab, css, open_blank_tab, wait }

// Each board's color, and the pixel where its deck is when a trip starts.
pub table Deck | paint: Str | x: F64 | y: F64 {
  pink         | "#ff6b81"  | 177.0  | 348.0
  yellow       | "#ffd23f"  | 222.0  | 342.0
  turquoise    | "#3fd8e0"  | 267.0  | 336.0
  orange       | "#ff9440"  | 335.0  | 308.0
  purple       | "#c79bff"  | 385.0  | 308.0
}

// The place under the nose where the first board is fed.
pub const front = (455.0, 313.0)

// The color of the bar, the plumb bob and the slot when all is well.
pub const green = "#6ff0a0"

// What the coach says when there's nothing else to say.
pub const rolling = "Keep feeding boards under the front."

pub fn Deck.start(self) -> (F64, F64) { (@x, @y) }

// Opens the title card, with a link to a street that has a car at 20 meters, a cat at 39 and a
// drain at 58. In a window of 1000 by 500, a meter is 50 pixels, and the piano is at (380, 320).
pub fn open_game() -> BrowserTab {
  tab = open_blank_tab()
  tab.resize(1000, 500)
  tab.add_touch_screen()
  tab.set_frame_rate(10)
  tab.visit("/?route=adagio&number=5")
  tab
}

pub fn start_game() -> BrowserTab {
  tab = open_game()
  tab.click(css(".route.primary"))
  wait(200ms)
  tab
}

// A tour is played on an upright phone, where a meter is 31.3 pixels.
pub fn start_tour() -> BrowserTab {
  tab = open_blank_tab()
  tab.resize(360, 640)
  tab.add_touch_screen()
  tab.set_frame_rate(10)
  tab.visit("/?tour=42")
  tab.press("enter")
  wait(200ms)
  tab
}

// Pushes all the way down a street, and ignores its doors.
pub fn push_to_the_end(tab: BrowserTab) {
  tab.key_down("down")
  finish_trip(tab, 500ms)
  tab.key_up("down")
}

// Two phones on their sides, and then the upright one that a tour is played on.
pub const phones = [(640, 320), (740, 360), (360, 640)]

// Checks that in each window the card's top and all of its choices are in view at once, with
// nothing off its sides. It leaves the tab in the last window.
pub fn expect_to_fit(tab: BrowserTab, card: Str, choice_count: Int, windows: [(Int, Int)]) {
  for (width, height) in windows {
    tab.resize(width, height)
    outer = tab.bounding_box(css(card))
    (right, bottom) = (outer.x + outer.width, outer.y + outer.height)
    expect 0.0 <= outer.x and right <= F64(width) and 0.0 <= outer.y and bottom <= F64(height)
    choices = tab.bounding_boxes(css("{card} :is(.choices, .routes) button"))
    expect choices.size == choice_count
    for part in choices + tab.bounding_boxes(css("{card} :is(h1, h2)")) {
      expect outer.y < part.y and part.y + part.height < bottom - 2.0
    }

    expect not tab.overflows_horizontally(css("{card}, {card} > :not(.toasts, :has(.ledger))"))
  }
}

// Lists the keys that the page's keyboard shows as broken, counting from 0.
pub fn broken_keys(tab: BrowserTab) -> List<Int> {
  all_keys().filter(key => tab.count(css(".keyboard > .broken:nth-child({key + 1})")) == 1)
}

// Lists the white keys that are red on the canvas, once the piano has been delivered. It leaves the
// tab at 1280 by 720, where each is 3.96 pixels wide.
pub fn broken_keys_drawn(tab: BrowserTab) -> List<Int> {
  tab.resize(1280, 720)
  wait(100ms)
  var broken = List<Int>()
  for i, key in all_keys().filter(is_white) {
    if color(tab, 385.2 + 3.96 * F64(i), 348.0) == "#a3212b" { broken.push(key) }
  }

  broken
}

fn all_keys() -> List<Int> { List.filled_by(88, key => key) }

pub fn is_white(key: Int) -> Bool { key % 12 is 0 | 2 | 3 | 5 | 7 | 8 | 10 }

pub fn tour_gauge(tab: BrowserTab) -> List<Text> { tab.texts(css(".gauge.tour span")) }

// Reads the canvas, as in "#ff6b81".
pub fn color(tab: BrowserTab, x: F64, y: F64) -> Text {
  pixel = tab.color_at(css("canvas"), x, y)
  "#{pixel.r.hex(2)}{pixel.g.hex(2)}{pixel.b.hex(2)}"
}

pub fn point(tab: BrowserTab, x: F64, y: F64) { tab.point_at(css("canvas"), x, y) }

pub fn is_unmoved(tab: BrowserTab, deck: Deck) -> Bool { color(tab, deck.x, deck.y) == deck.paint }

// Puts the mouse down on a board where it started.
pub fn press_on(tab: BrowserTab, deck: Deck) {
  point(tab, deck.x, deck.y)
  tab.pointer_down()
}

pub fn touch(tab: BrowserTab, deck: Deck, finger: Int = 1) {
  tab.finger_down(css("canvas"), deck.x, deck.y, finger: finger)
}

pub fn drag(tab: BrowserTab, from: (F64, F64), to: (F64, F64)) {
  point(tab, from.0, from.1)
  tab.pointer_down()
  point(tab, to.0, to.1)
  tab.pointer_up()
}

pub fn advice(tab: BrowserTab) -> Text { tab.texts(css(".coach")).join("") }

// Drags a board from behind the piano to its front twice a second, for up to two minutes.
pub fn feed_until(tab: BrowserTab, is_done: fn() -> Bool) {
  for _ in 0..240 {
    if is_done() { return }
    drag(tab, (225.0, 335.0), (470.0, 330.0))
    wait(500ms)
  }

  panic("it never happened")
}

pub fn tap(tab: BrowserTab, x: F64, y: F64) { drag(tab, (x, y), (x, y)) }

pub fn feed_by_keyboard(tab: BrowserTab) {
  tab.press("left")
  tab.press("right")
}

// Plays by keyboard until the count appears, feeding a board every `pace`.
pub fn finish_trip(tab: BrowserTab, pace: Duration) {
  for _ in 0..300 {
    if tab.count(css(".results")) == 1 { return }
    feed_by_keyboard(tab)
    wait(pace)
  }

  panic("the trip never ended")
}
