// Why a move isn't allowed.
pub table Refusal     | message: Str {
  game_over           | "The game is over."
  bidding_closed      | "This year’s auction has closed."
  bidding_open        | "Open the bids first."
  not_for_sale        | "That plot isn’t for sale."
  already_yours       | "That plot is already yours."
  below_reserve       | "That’s less than the reserve."
  too_many_bids       | "You’ve made all your bids for this year. Withdraw one first."
  no_price            | "Ask for at least $1k."
  nothing_to_withdraw | "You have no bid or offer on that plot."
  too_dear            | "You don’t have that much to spend."
  no_such_plot        | "There’s no such plot."
  not_yours           | "That plot isn’t yours."
  flooded             | "That plot is under water."
  at_auction          | "That plot is up for auction."
  occupied            | "That plot already has a building."
  vacant              | "That plot has no building."
  not_uphill          | "Buildings can only be hauled uphill."
  no_bank             | "This game has no bank."
  no_amount           | "The least is $1k."
  over_limit          | "That would take you over your credit limit."
  seized              | "The bank has seized that plot."
  more_than_owed      | "That’s more than you owe."
  wait_with_bid       | "You can’t wait while you have a bid in."
  wait_with_lot       | "You can’t wait while a plot of yours is up for auction."
}
