import test_tabs { BrowserTab, css }
import ../scenes { decide, open_with, show }

with test_tabs

// Whether both values of each row are whole on a phone's screen, with no scrolling sideways.
fn shows_values(tab: BrowserTab, within: Str) -> Bool {
  edge = tab.bounding_box(css("{within} .cells"))
  values = tab.bounding_boxes(css("{within} .cells .value"))
  not values.is_empty()
    and values.all(
      it => edge.x <= it.x and it.x + it.width <= min(edge.x + edge.width, 390.0) + 0.5
    )
}

test "a counterexample's two values fit a phone" {
  set_time_limit(120s)  // This one needs Chromium, which is slow to start.
  tab = open_with("id,adj 1,-112.50 2,-140.00 3,-218.25", "id,adj 1,112.50 2,140.00 3,-218.25")
  tab.resize(390, 800)
  expect shows_values(tab, ".against")
}
