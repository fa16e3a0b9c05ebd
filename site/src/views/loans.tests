import test_tabs { BrowserTab, css, open_tab, wait }
import ../rules/sample_games { overbuilding }
import ./player { bid, borrow, cash, pick, press_through_years, rain, repay, with_save }

with test_tabs

// Your debt, your limit, what you can still borrow and the coming interest.
fn account(tab: BrowserTab) -> Text {
  tab.click("Bank")
  tab.texts(css(".account dd")).join(" ")
}

test "you borrow up to your limit and repay from spare cash, and can undo either" {
  set_time_limit(120s)
  tab = open_tab("/")
  expect account(tab) == "$0k $89k $89k $0k"
  tab.type("Amount to borrow", "90")
  expect tab.is_disabled("Borrow") and tab.is_visible("That would take you over your credit limit.")

  borrow(tab, 30)
  tab.click("Undo")
  borrow(tab, 89)
  expect cash(tab) == "$339k" and account(tab) == "$89k $89k $0k $27k"
  expect tab.texts(css(".standings .figure")) == ["$428k"; 4]

  bid(tab, "Q2", 300)
  tab.type("Amount to repay", "40")
  expect tab.is_disabled("Repay") and tab.is_visible("You don’t have that much to spend.")
  repay(tab, 39)
  expect cash(tab) == "$0k" and account(tab) == "$50k $89k $39k $15k"

  tab.click("Undo")
  expect account(tab) == "$89k $89k $0k $27k"
  tab.reload()
  expect cash(tab) == "$39k" and account(tab) == "$89k $89k $0k $27k"
}

test "an amount that the bank won't take says why" {
  set_time_limit(120s)
  tab = with_save(1, [:borrow(10)])
  tab.click("Bank")
  for (typed, reason) in [
    ("11", "That’s more than you owe."),
    ("0", "The least is $1k."),
    ("-5", "The least is $1k."),
    ("2.5", "Enter a whole number of thousands."),
  ] {
    tab.type("Amount to repay", typed)
    expect tab.is_disabled("Repay") and tab.texts(css(".loan:last-of-type > small")) == [reason]
  }
}

test "the bank calls in your interest, and then the whole debt once your land floods" {
  set_time_limit(120s)
  tab = with_save(1, [:borrow(89)])
  press_through_years(tab, 1)
  expect tab.has_text(css(".news"), "added $27k in interest to your debt. It called in $27k.")
  expect cash(tab) == "$338k" and account(tab) == "$89k $89k $0k $27k"

  press_through_years(tab, 1)
  expect tab.has_text(css(".news"), "added $27k in interest to your debt. It called in $116k.")
  expect cash(tab) == "$222k" and account(tab) == "$0k $0k $0k $0k"
}

test "over your limit, there's nothing left to borrow" {
  set_time_limit(120s)
  tab = with_save(1, overbuilding() + [:rain, :open_bids, :rain])
  expect account(tab) == "$199k $39k $0k $60k"
  tab.type("Amount to borrow", "1")
  expect tab.is_disabled("Borrow")
}

test "once the rain has begun, it's too late to repay" {
  set_time_limit(120s)
  tab = with_save(1, [:borrow(50), :open_bids])
  tab.click("Bank")
  tab.type("Amount to repay", "50")
  expect tab.is_enabled("Repay")
  tab.click("Let it rain")
  wait(300ms)
  expect tab.is_disabled("Repay")
}

fn expect_warning(tab: BrowserTab, shortfall: Int) {
  expect tab.texts(css(".bank-warning"))
    == ["The bank could seize your land after this rain. You could be ${shortfall}k short."]
}

fn work(tab: BrowserTab, name: Str, button: Str) {
  pick(tab, name)
  tab.click(button)
  wait(1s)
}

test "the bank's warning comes as you overbuild, and follows each move" {
  set_time_limit(120s)
  tab = open_tab("/")
  for name in ["D4", "J13", "Q2"] { bid(tab, name, 50) }
  tab.click("Open the bids")
  work(tab, "D4", "Build Hotel for $160k")
  borrow(tab, 211)
  expect account(tab) == "$211k $211k $0k $64k" and tab.count(css(".bank-warning")) == 0

  work(tab, "J13", "Build Hotel for $160k")
  expect_warning(tab, 4)
  work(tab, "Q2", "Build Bathhouse for $60k")
  expect_warning(tab, 57)

  rain(tab)
  expect cash(tab) == "$93k" and not tab.has_text(css(".lots"), "Seized")
  expect account(tab).starts_with("$238k ")
  expect_warning(tab, 160)
}

test "scrapping and repaying leave less to seize, and what its sale leaves over is yours" {
  set_time_limit(120s)
  tab = with_save(1, overbuilding() + [:rain, :open_bids])
  work(tab, "D4", "Scrap Hotel for $64k")
  work(tab, "P6", "Scrap Bathhouse for $24k")
  repay(tab, 181)
  expect_warning(tab, 18)

  rain(tab)
  expect tab.has_text(css(".news"), "you were $18k short. The bank seized J13 from you.")
  expect cash(tab) == "$0k" and account(tab).starts_with("$57k ")

  tab.click("Open the bids")
  expect tab.is_visible("Noa Ark bought J13 from you")
    and tab.texts(css(".results .figure"))[0] == "$95k"
  expect cash(tab) == "$38k" and account(tab).starts_with("$0k ")
}
