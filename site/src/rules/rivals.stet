// How the three rivals play. Each is given only the board, which the player sees too, and they
// differ only in how they read the rainfall record.
import ../land/plots
import ./appraisal { is_time_to_build, plot_value, profit_now, worth_owning, worth_standing }
import ./auction { Bid, Lot, bids_a_year }
import ./bank { unused_credit }
import ./board { Board }
import ./buildings { Building }
import ./forecast { Forecast, Outlook }
import ./ledger { Developer }
import ./works { Work, hauls_from }

pub table Rival | developer: Developer | outlook: Outlook {
  ark           | :ark                 | :wet
  dunes         | :dunes               | :dry
  lately        | :lately              | :recent
}

// A rival bids this percentage of what a plot is worth to it, so as to leave a profit. The more
// cash it has lying idle, the less profit it holds out for.
fn keenness(cash: Int) -> Int { (55 + cash / 50).clamp(70, 95) }

fn value_of(plot: Size, board: Board, forecast: Forecast) -> Int {
  plot_value(board.ledger.building(plot), forecast.sites_of(plot))
}

// The unowned plot that this rival thinks is the best bargain.
pub fn Rival.nomination(self, board: Board) -> Lot? {
  claim if result is some(lot) {
    lot.caller == @developer
      and lot.reserve > 0
      and board.ledger.owner(lot.plot) is none
      and not board.is_flooded(lot.plot)
      and board.lot(lot.plot) is none
  }

  forecast = Forecast(board, @outlook)
  for_sale = plots.matching(plot => {
    board.ledger.owner(plot) is none and not board.is_flooded(plot) and board.lot(plot) is none
  })

  best = try for_sale.max_by(plot => value_of(plot, board, forecast) - board.reserve(plot))
  Lot { plot: best, reserve: board.reserve(best), caller: @developer }
}

// A building that this rival expects to flood next year, and hopes that an optimist will buy.
pub fn Rival.offer(self, board: Board) -> Lot? {
  claim if result is some(lot) {
    lot.caller == @developer
      and lot.reserve > 0
      and board.ledger.owner(lot.plot) == @developer
      and not board.is_flooded(lot.plot)
      and board.lot(lot.plot) is none
  }

  forecast = Forecast(board, @outlook)
  doomed = try board.dry_plots_of(@developer).first_where(plot => {
    board.ledger.building(plot) is not none
      and board.lot(plot) is none
      and forecast.years_until(plot, :flooded) == 2
  })

  Lot { plot: doomed, reserve: value_of(doomed, board, forecast) + 1, caller: @developer }
}

pub fn Rival.bids(self, board: Board) -> List<Bid> {
  // A rival is held to the player's rules. It makes at most three bids, and can pay for them all.
  claim result.size <= 3 and result.sum(bid => bid.amount) <= board.ledger.cash(@developer)
  claim every bid in result {
    bid.bidder == @developer
      and board.ledger.owner(bid.plot) != @developer
      and any lot in board.lots { lot.plot == bid.plot and lot.reserve <= bid.amount }
  }

  // It bids only once for a lot, since a second bid could set the price that it pays.
  claim every plot: Size {
    result.count(bid => bid.plot == plot) <= board.lots.count(lot => lot.plot == plot)
  }

  forecast = Forecast(board, @outlook)
  lots = board.lots
    .filter(lot => board.ledger.owner(lot.plot) != @developer)
    .sorted_by(lot => lot.reserve - value_of(lot.plot, board, forecast))
  var bids = List<Bid>(), purse = board.ledger.cash(@developer)
  for done, lot in lots {
    invariant bids.sum(it => it.amount) + purse == board.ledger.cash(@developer) and purse >= 0
    invariant every plot: Size {
      bids.count(it => it.plot == plot) <= lots[..done].count(it => it.plot == plot)
    }

    // A building's salvage is certain, so it needs no margin. Half the purse is kept for building.
    salvage = board.ledger.building(lot.plot)?.salvage() else 0
    limit = salvage + (value_of(lot.plot, board, forecast) - salvage) * keenness(purse) / 100
    amount = min(limit, purse / 2)
    if amount < lot.reserve or bids.size == bids_a_year { continue }
    bids.push(Bid { bidder: @developer, plot: lot.plot, amount })
    purse -= amount
  }

  bids
}

// The next thing that this rival wants done before the rain. It hauls what it can, scraps what it
// can't, and then builds. It counts its unused credit as cash.
pub fn Rival.next_work(self, board: Board) -> Work? {
  forecast = Forecast(board, @outlook)
  plans = board.dry_plots_of(@developer).flat_map(plot => @plans_for(plot, board, forecast))
  means = board.ledger.cash(@developer) + unused_credit(board, @developer)
  worthwhile = plans.filter(plan => plan.gain > 0.0 and plan.price <= means)
  worthwhile.max_by(plan => (urgency(plan.work), plan.gain.to_int_clamped()))?.work
}

data Plan { work: Work, price: Int, gain: F64 }

fn urgency(work: Work) -> Int {
  match work {
    :haul(_, _) => 2
    :scrap(_) => 1
    :build(_, _) => 0
  }
}

fn Rival.plans_for(self, plot: Size, board: Board, forecast: Forecast) -> List<Plan> {
  future = forecast.sites_of(plot)
  building = board.ledger.building(plot)
    else return Building.all
      .filter(it => is_time_to_build(it, future))
      .map(it => Plan { work: :build(plot, it), price: it.cost, gain: profit_now(it, future) })

  // A haul can wait for as long as the building earns as much where it is.
  hauls = hauls_from(board, @developer, plot)
    .filter(haul => building.rent(forecast.years[0][haul.to]) > building.rent(future[0]))
  var plans = hauls.map(haul => {
    moved = worth_standing(building, forecast.sites_of(haul.to)) - F64(haul.price)
    Plan {
      work: :haul(plot, haul.to),
      price: haul.price,
      gain: moved - worth_owning(building, future),
    }
  })

  gain = F64(building.salvage()) - worth_standing(building, future)
  plans.push(Plan { work: :scrap(plot), price: -building.salvage(), gain })
  plans
}
