import test_tabs { css, open_tab }

test "the help gives each building's terms, the bank's and a wait's, and closes again"
    with test_tabs {
  tab = open_tab("/")
  tab.click("How to play")
  expect tab.has_text(
    css(".help"),
    "Hotel, $160k. Earns $40k on the waterfront, $15k with a view, $4k inland.",
  )
  expect tab.has_text(css(".help"), "After each rain it adds 30% interest")
  expect tab.has_text(css(".help"), "Wait passes 2 to 5 years at once")
  tab.click("Back to the crater")
  expect tab.count(css(".help")) == 0
}
