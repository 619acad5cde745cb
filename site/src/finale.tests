import test_tabs { BrowserTab, css, wait }
import ./playing {
  advice, expect_to_fit, feed_by_keyboard, finish_trip, phones, push_to_the_end, start_tour,
  tour_gauge,
}

with test_tabs

const choices: List<Text> = ["New tour", "Same tour", "Copy link", "Menu"]

// Waits for the count, and reads the card.
fn summary(tab: BrowserTab) -> List<Text> {
  wait(3s)
  tab.texts(css(".results h2, .ending span"))
}

fn ledger(tab: BrowserTab) -> Text { tab.texts(css(".ledger td")).join(" ") }

fn scroll_hint(tab: BrowserTab) -> Text { tab.texts(css(".scroll-hint")).join("") }

test "a tour that's ended at its second hall lists both streets, and its purse is remembered" {
  set_time_limit(8m)
  tab = start_tour()
  tab.store(:local, "piano-on-skateboards", `{"best":{"adagio":60,"presto":85}}`)
  push_to_the_end(tab)
  tab.click("Mend one")
  tab.click("Next hall (65 seconds)")
  push_to_the_end(tab)
  tab.click("Mend 24 keys for $72")
  tab.click("End tour")
  expect summary(tab) == ["88 of 88 keys working", "You ended the tour.", "Purse $231"]
  expect tab.is_focused(css(".results h2"))
  expect ledger(tab) == "1 78 $164 $3 2 64 $142 $72"
  expect tab.is_visible("2 halls paid a fee.") and scroll_hint(tab) == ""
  expect_to_fit(tab, ".results", 4, phones)

  tab.click("Copy link")
  expect tab.copied() is some(link) and link.ends_with("/?tour=42")
  tab.press("shift+tab")
  tab.press("enter")
  tab.resize(1000, 500)
  expect tab.is_visible("Tour No. 42") and tour_gauge(tab) == ["70.0 s left", "Hall 1", "Purse $0"]

  tab.reload()
  expect tab.texts(css(".best")) == ["Best: 60", "Best: 85", "Best: $231"]
  expect_to_fit(tab, ".title-card", 4, phones)
}

test "Escape leaves the last card for the title card, which shows the purse as the best" {
  set_time_limit(5m)
  tab = start_tour()
  push_to_the_end(tab)
  tab.click("End tour")
  tab.press("escape")
  expect tab.texts(css("h1, h2, .best")) == ["Piano on Skateboards", "Best: $164"]
}

test "the clock warns of its last ten seconds, and a missed curtain ends the tour with no fee" {
  set_time_limit(8m)
  tab = start_tour()
  push_to_the_end(tab)
  tab.click("Next hall (65 seconds)")

  // The piano crashes once, and then nobody brings it a board.
  feed_by_keyboard(tab)
  wait(55s)
  while tour_gauge(tab)[0] != "10.0 s left" {
    expect not tab.is_visible("Hurry!")
    wait(100ms)
  }

  wait(100ms)
  expect tab.is_visible("Hurry!")
  wait(10s)
  expect advice(tab) == "Too late. The curtain has gone up."
  wait(2s)
  expect summary(tab) == ["71 of 88 keys working", "You missed the curtain.", "Purse $164"]
  expect ledger(tab) == "1 78 $164 $0 2 71 $0 $0" and tab.texts(css(".choices button")) == choices
  expect tab.is_visible("1 hall paid a fee.")
  tab.click("Menu")
  expect tab.texts(css(".best")) == ["Best: $164"]

  tab.click(css(".route.primary"))
  expect tab.texts(css(".gauge b")) == ["88", "120 m"]
}

test "a tour ends when its last key breaks, and a new one has a whole piano" {
  set_time_limit(8m)
  tab = start_tour()
  tab.key_down("down")
  finish_trip(tab, 3s)
  tab.key_up("down")
  expect summary(tab) == ["0 of 88 keys working", "The last key broke.", "Purse $0"]
  expect ledger(tab) == "1 0 $0 $0" and tab.texts(css(".choices button")) == choices
  expect tab.is_visible("No hall paid a fee.") and scroll_hint(tab) == ""
  tab.click("New tour")
  tab.resize(1000, 500)
  expect tab.texts(css(".gauge b")) == ["88", "120 m", "70.0 s"]
  expect tab.texts(css(".distance .wide-only")) is [title] and title.starts_with("Tour No. ")
  expect not tab.is_visible("Tour No. 42")
}

test "a tour that misses its eleventh curtain says that ten halls paid, and that its list scrolls" {
  set_time_limit(20m)
  tab = start_tour()
  for _ in 0..10 {
    push_to_the_end(tab)
    if tab.is_enabled("Mend one") { tab.click(css(".tuner > :last-child")) }
    tab.click(css("button", showing: "Next hall"))
  }

  push_to_the_end(tab)
  expect summary(tab)[1] == "You missed the curtain." and tab.is_visible("10 halls paid a fee.")
  expect tab.count(css(".ledger tbody tr")) == 11
  expect_to_fit(tab, ".results", 4, phones)
  for (width, height) in [(360, 640), (740, 360)] {
    tab.resize(width, height)
    wait(200ms)
    expect scroll_hint(tab) == "Scroll down for all 11 streets"
    expect tab.texts(css(".choices button")) == choices
    (count, list) = (tab.bounding_box(css(".halls-paid")), tab.bounding_box(css(".ledger")))
    (hint, buttons) = (tab.bounding_box(css(".scroll-hint")), tab.bounding_box(css(".choices")))
    expect 0.0 < count.y < list.y < hint.y and hint.y + hint.height <= buttons.y

    tab.scroll_by(css(".ledger"), 0.0, 500.0)
    wait(200ms)
    last = tab.bounding_box(css(".ledger tbody tr:last-child"))
    expect scroll_hint(tab) == "Scroll up for all 11 streets"
      and last.y + last.height < hint.y + 1.0
    tab.scroll_by(css(".ledger"), 0.0, -500.0)
  }

  tab.resize(1280, 1000)
  wait(200ms)
  expect scroll_hint(tab) == ""
}
