// Page tests that every card fits every window that README.md allows.
import test_tabs { css, open_blank_tab, wait }
import ./playing { expect_to_fit, push_to_the_end, start_game, start_tour }

with test_tabs

// A card is tightest at the limits, and just past each size at which style.css gives it more room.
const widths = [320, 385, 576, 640, 641, 700, 740, 1024, 1120, 1920]
const heights = [280, 337, 513, 520, 560, 568, 577, 657, 1080]

fn windows() -> List<(Int, Int)> {
  widths
    .flat_map(width => heights.map(height => (width, height)))
    .filter(((width, height)) => width >= 640 or height >= 568)
}

test "the title card and the pause fit, with a touch screen or with the keyboard's help" {
  set_time_limit(5m)
  tab = open_blank_tab()
  if each(true, false) { tab.add_touch_screen() }
  tab.set_frame_rate(10)
  tab.visit("/?tour=9999")
  tab.store(
    :local,
    "piano-on-skateboards",
    `{"best":{"adagio":88,"allegro":88,"presto":88},"best_purse":1234}`,
  )
  expect_to_fit(tab, ".title-card", 4, windows())
  tab.press("enter")
  tab.press("escape")
  expect_to_fit(tab, ".pause", 3, windows())
}

test "a single trip's count fits" {
  set_time_limit(5m)
  tab = start_game()
  push_to_the_end(tab)
  wait(3s)
  expect_to_fit(tab, ".results", 4, windows())
}

test "a hall with keys to mend fits, and so does the last card of seven streets" {
  set_time_limit(20m)
  tab = start_tour()
  for _ in 0..6 {
    push_to_the_end(tab)
    tab.click(css(".tuner > :last-child"))
    tab.click(css("button", showing: "Next hall"))
  }

  push_to_the_end(tab)
  wait(3s)
  expect tab.is_enabled("Mend one")
  expect_to_fit(tab, ".results", 4, windows())
  tab.click("End tour")
  wait(3s)
  expect tab.count(css(".ledger tbody tr")) == 7
  for window in windows() {
    tab.resize(window.0, window.1)
    wait(200ms)
    expect_to_fit(tab, ".results", 4, [window])
    list = tab.bounding_box(css(".ledger"))
    last = tab.bounding_box(css(".ledger tbody tr:last-child"))
    is_cut = last.y + last.height > list.y + list.height + 1.0
    expect not is_cut or tab.is_visible("Scroll down for all 7 streets")
    end = tab.bounding_box(css(if is_cut { ".scroll-hint" } else { ".ledger" }))
    expect end.y + end.height <= tab.bounding_box(css(".choices")).y
  }
}
