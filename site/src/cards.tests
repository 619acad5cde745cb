// Page tests that every card fits every window that README.md allows.
import test_tabs { BrowserTab, css, open_blank_tab, wait }
import ./playing { push_to_the_end, start_game, start_tour }

with test_tabs

// A card is tightest at the limits, and just past each size at which style.css gives it more room.
const widths = [320, 385, 576, 640, 641, 700, 740, 1024, 1120, 1920]
const heights = [280, 337, 513, 520, 560, 568, 577, 657, 1080]

fn windows() -> List<(Int, Int)> {
  widths
    .flat_map(width => heights.map(height => (width, height)))
    .filter(((width, height)) => width >= 640 or height >= 568)
}

// Checks that the card's top and all of its choices are in view at once, with nothing off its
// sides.
fn expect_whole(tab: BrowserTab, card: Str, choice_count: Int, window: (Int, Int)) {
  tab.resize(window.0, window.1)
  outer = tab.bounding_box(css(card))
  (right, bottom) = (outer.x + outer.width, outer.y + outer.height)
  expect 0.0 <= outer.x and right <= F64(window.0) and 0.0 <= outer.y and bottom <= F64(window.1)
  choices = tab.bounding_boxes(css("{card} :is(.choices, .routes) button"))
  expect choices.size == choice_count
  for part in choices + tab.bounding_boxes(css("{card} :is(h1, h2)")) {
    expect outer.y < part.y and part.y + part.height < bottom - 2.0
  }

  expect not tab.overflows_horizontally(css("{card}, {card} > :not(.toasts, :has(.ledger))"))
}

test "the title card and the pause fit, with a touch screen or with the keyboard's help" {
  set_time_limit(5m)
  tab = open_blank_tab()
  if each(true, false) { tab.add_touch_screen() }
  tab.set_frame_rate(10)
  tab.visit("/?tour=9999")
  tab.store(
    :local,
    "piano-on-skateboards",
    `{"best":{"adagio":88,"allegro":88,"presto":88},"best_purse":1234}`,
  )
  for window in windows() { expect_whole(tab, ".title-card", 4, window) }
  tab.press("enter")
  tab.press("escape")
  for window in windows() { expect_whole(tab, ".pause", 3, window) }
}

test "a single trip's count fits" {
  set_time_limit(5m)
  tab = start_game()
  push_to_the_end(tab)
  wait(3s)
  for window in windows() { expect_whole(tab, ".results", 4, window) }
}

test "a hall with keys to mend fits, and so does the last card of seven streets" {
  set_time_limit(20m)
  tab = start_tour()
  for _ in 0..6 {
    push_to_the_end(tab)
    tab.click(css(".tuner > :last-child"))
    tab.click(css("button", showing: "Next hall"))
  }

  push_to_the_end(tab)
  wait(3s)
  expect tab.is_enabled("Mend one")
  for window in windows() { expect_whole(tab, ".results", 4, window) }
  tab.click("End tour")
  wait(3s)
  expect tab.count(css(".ledger tbody tr")) == 7
  for window in windows() {
    tab.resize(window.0, window.1)
    wait(200ms)
    expect_whole(tab, ".results", 4, window)
    list = tab.bounding_box(css(".ledger"))
    last = tab.bounding_box(css(".ledger tbody tr:last-child"))
    is_cut = last.y + last.height > list.y + list.height + 1.0
    expect not is_cut or tab.is_visible("Scroll down for all 7 streets")
    end = tab.bounding_box(css(if is_cut { ".scroll-hint" } else { ".ledger" }))
    expect end.y + end.height <= tab.bounding_box(css(".choices")).y
  }
}
