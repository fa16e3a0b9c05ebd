import test_tabs { css }
import ../rules/sample_games { overbuilding }
import ./player {
  after_passing, bid, cash, pick, press_through_years, rain, with_bathhouse, with_save,
}

with test_tabs

test "an unsold lot's badge is in line with the others" {
  tab = with_bathhouse(1, "Q2", 16)
  expect tab.is_visible("B7 went unsold") and tab.count(css(".results .figure")) > 0
  lefts = tab.bounding_boxes(css(".results .initial")).map(box => box.x)
  expect lefts == List.filled(lefts.size, lefts[0])
}

test "every row of every list starts at its left edge, on any screen" {
  set_time_limit(120s)
  tab = after_passing(1, 15)
  for step in ["Open the bids", "Let it rain"] {
    for width in [1280, 390] {
      tab.resize(width, 800)
      rows = tab.bounding_boxes(css(".rows > li > :is(button, div)"))
      starts = tab.bounding_boxes(css(".rows > li > :is(button, div) > :first-child"))
      for at, row in rows { expect starts[at].x - row.x <= 4.0 }
    }

    tab.click(step)
  }
}

test "the news, the lots, a card and the results all tell of a seizure" {
  set_time_limit(120s)
  tab = with_save(1, overbuilding() + [:rain, :open_bids])
  rain(tab)
  expect tab.has_text(
    css(".news"),
    "The bank added $72k in interest to your debt. It called in $111k. With no cash left, you were $160k short. The bank seized J13 and Q2 from you.",
  )
  expect cash(tab) == "$0k" and tab.texts(css(".standings .figure"))[3] == "−$120k"
  expect tab.texts(css(".lots b"))[..2] == ["J13 · Lake view", "Q2 · Inland"]
  expect tab.texts(css(".lots small"))[..2] == ["Seized by the bank from you"; 2]
  expect tab.texts(css(".lots .figure"))[..2] == ["from $74k", "from $29k"]

  pick(tab, "J13")
  expect tab.has_text(css(".plot-card"), "Seized by the bank. It’s up for auction from $74k")
  expect tab.count(css(".plot-card button")) == 1 and tab.is_visible("Close")

  tab.click("Open the bids")
  expect tab.texts(css(".results b"))[..2] == ["Noa Ark bought J13 from you", "Q2 went unsold"]
  expect tab.texts(css(".results b + small"))[..2] == ["Seized by the bank from you"; 2]
  expect tab.texts(css(".results .figure"))[0] == "$95k" and cash(tab) == "$0k"

  pick(tab, "Q2")
  tab.click("Scrap Bathhouse for $24k")
  expect cash(tab) == "$24k"
}

test "a rival's seizure is in the news too, and you can buy the plot" {
  set_time_limit(120s)
  tab = after_passing(163, 7)
  press_through_years(tab, 1)
  expect tab.has_text(css(".news"), "The bank seized D12 from Noa Ark.")
  expect tab.texts(css(".lots small"))[0] == "Seized by the bank from Noa Ark"

  bid(tab, "D12", 250)
  tab.click("Open the bids")
  expect tab.texts(css(".results b"))[0] == "You bought D12 from Noa Ark"
  expect tab.texts(css(".results small"))[0] == "Seized by the bank from Noa Ark"
}
