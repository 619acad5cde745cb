// Helpers for page tests. Their pixels are worked out by hand, and not by the page's own camera.
import test_tabs { BrowserTab, css, open_blank_tab, wait }

// Each board's color, and the pixel where its deck is when a trip starts.
pub table Deck | paint: Str | x: F64 | y: F64 {
  pink         | "#ff6b81"  | 177.0  | 348.0
  yellow       | "#ffd23f"  | 222.0  | 342.0
  turquoise    | "#3fd8e0"  | 267.0  | 336.0
  orange       | "#ff9440"  | 335.0  | 308.0
  purple       | "#c79bff"  | 385.0  | 308.0
}

// The place under the nose where the first board is fed.
pub const front = (455.0, 313.0)

// The color of the bar, the plumb bob and the slot when all is well.
pub const green = "#6ff0a0"

// What the coach says when there's nothing else to say.
pub const rolling = "Keep feeding boards under the front."

pub fn Deck.start(self) -> (F64, F64) { (@x, @y) }

// Opens the title card, with a link to a street that has a car at 20 meters, a cat at 39 and a
// drain at 58. In a window of 1000 by 500, a meter is 50 pixels, and the piano is at (380, 320).
pub fn open_game() -> BrowserTab {
  tab = open_blank_tab()
  tab.resize(1000, 500)
  tab.add_touch_screen()
  tab.set_frame_rate(10)
  tab.visit("/?route=adagio&number=5")
  tab
}

pub fn start_game() -> BrowserTab {
  tab = open_game()
  tab.click(css(".route.primary"))
  wait(200ms)
  tab
}

// A tour is played on an upright phone, where a meter is 31.3 pixels.
pub fn start_tour() -> BrowserTab {
  tab = open_blank_tab()
  tab.resize(360, 640)
  tab.add_touch_screen()
  tab.set_frame_rate(10)
  tab.visit("/?tour=42")
  tab.press("enter")
  wait(200ms)
  tab
}

// Pushes all the way down a street, and ignores its doors.
pub fn push_to_the_end(tab: BrowserTab) {
  tab.key_down("down")
  finish_trip(tab, 500ms)
  tab.key_up("down")
}

// Checks that a card needs no scrolling to show its last button, on a phone held either way.
pub fn expect_to_fit(tab: BrowserTab, card: Str, last_button: Str) {
  for (width, height) in [(640, 320), (740, 360), (360, 640)] {
    tab.resize(width, height)
    (outer, button) = (tab.bounding_box(css(card)), tab.bounding_box(css(last_button)))
    expect outer.y >= 0.0 and button.y + button.height < outer.y + outer.height <= F64(height)
    expect not tab.overflows_horizontally(css(card))
  }
}

pub fn tour_gauge(tab: BrowserTab) -> List<Text> { tab.texts(css(".gauge.tour span")) }

// Reads the canvas, as in "#ff6b81".
pub fn color(tab: BrowserTab, x: F64, y: F64) -> Text {
  pixel = tab.color_at(css("canvas"), x, y)
  "#{pixel.r.hex(2)}{pixel.g.hex(2)}{pixel.b.hex(2)}"
}

pub fn point(tab: BrowserTab, x: F64, y: F64) { tab.point_at(css("canvas"), x, y) }

pub fn is_unmoved(tab: BrowserTab, deck: Deck) -> Bool { color(tab, deck.x, deck.y) == deck.paint }

// Puts the mouse down on a board where it started.
pub fn press_on(tab: BrowserTab, deck: Deck) {
  point(tab, deck.x, deck.y)
  tab.pointer_down()
}

pub fn touch(tab: BrowserTab, deck: Deck, finger: Int = 1) {
  tab.finger_down(css("canvas"), deck.x, deck.y, finger: finger)
}

pub fn drag(tab: BrowserTab, from: (F64, F64), to: (F64, F64)) {
  point(tab, from.0, from.1)
  tab.pointer_down()
  point(tab, to.0, to.1)
  tab.pointer_up()
}

pub fn advice(tab: BrowserTab) -> Text { tab.texts(css(".coach")).join("") }

// Drags a board from behind the piano to its front twice a second, for up to two minutes.
pub fn feed_until(tab: BrowserTab, is_done: fn() -> Bool) {
  for _ in 0..240 {
    if is_done() { return }
    drag(tab, (225.0, 335.0), (470.0, 330.0))
    wait(500ms)
  }

  panic("it never happened")
}

pub fn tap(tab: BrowserTab, x: F64, y: F64) { drag(tab, (x, y), (x, y)) }

pub fn feed_by_keyboard(tab: BrowserTab) {
  tab.press("left")
  tab.press("right")
}

// Plays by keyboard until the count appears, feeding a board every `pace`.
pub fn finish_trip(tab: BrowserTab, pace: Duration) {
  for _ in 0..300 {
    if tab.count(css(".results")) == 1 { return }
    feed_by_keyboard(tab)
    wait(pace)
  }

  panic("the trip never ended")
}
