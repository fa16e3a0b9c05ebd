import random
import test_tabs { BrowserTab, css }
import ./player { bid, open_page, pick }

with test_tabs

// Types an amount, and expects to see all of it, with the focus and then without.
fn expect_whole_amount(tab: BrowserTab, label: Str, amount: Int) {
  tab.type(label, "{amount}")
  expect tab.is_focused(label) and tab.value(label) == "{amount}"
  expect (label, tab.overflows_horizontally(label)) == (label, false)

  tab.focus("How to play")
  expect (label, tab.overflows_horizontally(label)) == (label, false)
}

test "a loan of $1,250k doesn't read as $250k, and nor is any other amount cut short" {
  set_time_limit(120s)
  (width, height, is_touch) = each((390, 844, true), (320, 640, true), (1400, 900, false))
  tab = open_page(window: (width, height), is_touch: is_touch)
  tab.click("Bank")
  expect_whole_amount(tab, "Amount to borrow", 1250)
  expect_whole_amount(tab, "Amount to borrow", 12500)
  expect_whole_amount(tab, "Amount to repay", 12500)
  pick(tab, "J13")
  expect_whole_amount(tab, "Bid up to", 12500)
  tab.click("Close")
  pick(tab, "P6")
  expect_whole_amount(tab, "Ask at least", 12500)
}

// Tries every field that's in this part of the page.
fn expect_whole_amounts(tab: BrowserTab, part: Str, amount: Int) {
  count = tab.count(css("{part} form:has(input)"))
  expect count > 0
  for number in 1..=count {
    form = "{part} form:nth-of-type({number})"
    expect_whole_amount(tab, tab.name_of(css("{form} input")), amount)
    expect not tab.overflows_horizontally(css("html, .papers, {part}, {form}, {form} .input"))
    field = tab.bounding_box(css("{form} .input"))
    expect not tab.bounding_boxes(css("{form} button")).any(button => button.overlaps(field))
  }
}

// Nothing limits an asking price, so the amounts go up to the longest that a field takes. The
// narrowest window of each layout comes first, and the rest are drawn.
test "every field for money shows the whole of any amount, in any window" {
  set_time_limit(240s)
  is_touch = each(true, false)
  var rng = random.new(if is_touch { 1 } else { 2 })
  trials = [(320, 5), (320, 19), (760, 5), (760, 19), (1100, 5)]
    + List.filled_by(5, _ => (320 + rng.below(1600), 1 + rng.below(19)))
  tab = open_page(is_touch: is_touch)

  // A bid that's in has a second button beside its field.
  bid(tab, "J13", 10)
  tab.click("Close")
  tab.click("Bank")
  for (width, digits) in trials {
    amount = "8".repeat(digits).to_int() else panic("an Int holds 19 eights")
    tab.resize(width, 800)
    expect_whole_amounts(tab, "[role=tabpanel]", amount)
    for name in ["J13", "P6"] {
      pick(tab, name)
      expect_whole_amounts(tab, ".plot-card", amount)
      tab.click("Close")
    }
  }
}
