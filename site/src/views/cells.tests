import test_tabs { BrowserTab, css }
import ../testing/scenes { decide, open_with, show }

with test_tabs

// Whether both values of each row are whole on a phone's screen, with no scrolling sideways.
fn shows_values(tab: BrowserTab, within: Str) -> Bool {
  edge = tab.bounding_boxes(css("{within} .cells"))[0]
  values = tab.bounding_boxes(css("{within} .cells .value"))
  not values.is_empty()
    and values.all(
      it => edge.x <= it.x and it.x + it.width <= min(edge.x + edge.width, 390.0) + 0.5
    )
}

test "a counterexample's two values fit a phone" {
  set_time_limit(120s)  // This one needs Chromium, which is slow to start.
  tab = open_with("id,adj 1,-112.50 2,-140.00 3,-218.25", "id,adj 1,112.50 2,140.00 3,-218.25")
  tab.resize(390, 800)
  expect shows_values(tab, ".against")
}

// Two old values, and what a habit makes of the first. The second is its counterexample.
table Wide | first: Str                                     | spoiled: Str                                   | second: Str {
  number   | "-987654321098765.123456789012345678"          | "987654321098765.123456789012345678"           | "-887654321098765.123456789012345678"
  date     | "2061-03-04"                                   | "2061-04-03"                                   | "2072-11-05"
  text     | "Featherstonehaugh_Cholmondeley_and_Daughters" | "FEATHERSTONEHAUGH_CHOLMONDELEY_AND_DAUGHTERS" | "Wolfeschlegelsteinhausenbergerdorff_Holdings"
}

test "both values fit a phone in every table of cells, however wide they are" {
  set_time_limit(240s)  // This one needs Chromium, which is slow to start.
  wide = each(Wide.all)
  id = "ACCOUNT_0000000000000000000000000000000000"
  tab = open_with(
    "id,cell {id}1,{wide.first} {id}2,{wide.second}",
    "id,cell {id}1,{wide.spoiled} {id}2,{wide.second}",
  )

  tab.resize(390, 800)
  expect shows_values(tab, ".against")
  tab.click("The 1 record that it reproduces")
  expect shows_values(tab, ".hearing > details")
  show(tab, "Unexplained")
  expect shows_values(tab, ".panel")
  show(tab, "Review")
  decide(tab, "Approve anyway")
  show(tab, "Defects")
  tab.click("Records of D1")
  expect shows_values(tab, ".records")
}
