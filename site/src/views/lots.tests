import test_tabs { css }
import ./player { after_passing, with_bathhouse }

with test_tabs

test "an unsold lot's badge is in line with the others" {
  tab = with_bathhouse(1, "Q2", 16)
  expect tab.is_visible("B7 went unsold") and tab.count(css(".results .figure")) > 0
  lefts = tab.bounding_boxes(css(".results .initial")).map(box => box.x)
  expect lefts == List.filled(lefts.size, lefts[0])
}

test "every row of every list starts at its left edge, on any screen" {
  set_time_limit(120s)
  tab = after_passing(1, 15)
  for step in ["Open the bids", "Let it rain"] {
    for width in [1280, 390] {
      tab.resize(width, 800)
      rows = tab.bounding_boxes(css(".rows > li > :is(button, div)"))
      starts = tab.bounding_boxes(css(".rows > li > :is(button, div) > :first-child"))
      for at, row in rows { expect starts[at].x - row.x <= 4.0 }
    }

    tab.click(step)
  }
}
