// Page tests of the title card, and of the trip that plays behind it.
import test_tabs { BrowserTab, css, open_tab, wait }
import ./playing { color, feed_by_keyboard, open_game }

with test_tabs

// Samples the houses, the piano and the road, to the left of the title card.
fn street_colors(tab: BrowserTab) -> List<Text> {
  [150.0, 250.0, 330.0].flat_map(y => List.filled_by(25, i => color(tab, 20.0 * F64(i), y)))
}

test "reduced motion stills the street behind the title card, but not a trip" {
  set_time_limit(2m)
  (is_reduced, tab) = (each(true, false), open_game())
  tab.set_reduced_motion(is_reduced)
  wait(200ms)
  before = street_colors(tab)
  wait(2s)
  expect (street_colors(tab) == before) == is_reduced

  tab.click(css(".route.primary"))
  feed_by_keyboard(tab)
  wait(4s)
  expect tab.texts(css(".distance b")) == ["116 m"]
}

test "the trip behind the title card never opens a count, or saves a score" {
  set_time_limit(5m)
  tab = open_game()
  wait(2m)
  expect tab.texts(css("h1, h2")) == ["Piano on Skateboards"] and tab.count(css(".best")) == 0
  expect tab.stored_keys(:local).is_empty()
}

fn suggestion(tab: BrowserTab) -> List<Text> { tab.texts(css(".route.primary > *")) }

fn start_and_leave(tab: BrowserTab) {
  tab.click(css(".route.primary"))
  tab.click("Pause")
  tab.click("Menu")
}

test "a link to both a street and a tour suggests the street, then the tour, and then neither" {
  tab = open_tab("/?route=presto&number=42&tour=7")
  expect suggestion(tab) == ["Presto Plunge", "No. 42, from your link"]
  expect tab.texts(css(".route:nth-child(4) > *")) == ["Go on tour", "No. 7, from your link"]
  start_and_leave(tab)
  expect suggestion(tab) == ["Go on tour", "No. 7, from your link"]
  expect tab.texts(css(".route:nth-child(3) > *")) == ["Presto Plunge", "You'll want the brake"]
  start_and_leave(tab)
  expect suggestion(tab) == ["Adagio Avenue", "A gentle morning roll"]
  expect not tab.has_text(css(".routes"), "from your link")
}

test "with damaged scores, no best is shown, and a trip starts as usual" {
  tab = open_game()
  tab.store(:local, "piano-on-skateboards", `{"is_muted":true,"best":{"adagio":60}}`)
  expect tab.texts(css(".best")) == ["Best: 60"]
  tab.store(:local, "piano-on-skateboards", "not json")
  tab.reload()
  expect tab.is_visible("Go on tour") and tab.count(css(".best")) == 0
  tab.click(css(".route.primary"))
  expect tab.texts(css(".key-count span")) == ["88 working", "0 broken"]
  expect tab.attribute("Sound", "aria-pressed") == "true"
}
