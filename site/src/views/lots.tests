import test_tabs { css }
import ./player { with_bathhouse }

with test_tabs

test "an unsold lot's badge is in line with the others" {
  tab = with_bathhouse(1, "Q2", 16)
  expect tab.is_visible("B7 went unsold") and tab.count(css(".results .figure")) > 0
  lefts = tab.bounding_boxes(css(".results .initial")).map(box => box.x)
  expect lefts == List.filled(lefts.size, lefts[0])
}
