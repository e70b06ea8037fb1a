import ./deal { Loan, Lot, Sale }
import ./means { Stock }

const market = Means {
  seller: Stock { milk_camels: 2, young_camels: 1, pack_camels: 1 },
  buyer: Stock { goats: 5, has_lorry: true },
  cash: 400,
  savings: 500,
  savings_day: 30,
  purse: 500,
}

// A milk camel goes on day 20 for $800 and two goats, with three more lent from day 10 to day 40.
fn sample() -> Deal {
  var deal = Deal { paid_today: 500, paid_later: 300, due: 45, advance: 100 }
  deal.seller.lots[Int(Animal.milk_camel)].sale = Sale { count: 1, day: 20 }
  deal.buyer.lots[Int(Animal.goat)] = Lot {
    sale: Sale { count: 2 },
    loan: Loan { count: 3, first: 10, last: 40 },
  }

  deal
}

fn levels(deal: Deal, side: Side, count: Count, days: [Day]) -> List<Int> {
  days.map(day => level(market, deal, side, count, day))
}

test "milk follows the animals, on the very day that they move" {
  expect levels(sample(), :seller, :milk, [0, 9, 10, 19, 20, 40, 41]) == [14, 14, 17, 17, 11, 11, 8]
  expect levels(sample(), :buyer, :milk, [0, 9, 10, 19, 20, 40, 41]) == [3, 3, 0, 0, 6, 6, 9]
}

test "a borrowed camel isn't one's own, and a lent one still is" {
  var deal = sample()
  deal.seller.lots[Int(Animal.young_camel)].loan = Loan { count: 1 }
  expect levels(deal, :seller, :she_camels, [19, 20]) == [3, 2]
  expect levels(deal, :buyer, :she_camels, [19, 20]) == [0, 1]
}

test "a lift carries three loads, for the trader who is given it" {
  deal = Deal { buyer: Pledge { gives_lift: true } }
  expect levels(Deal {}, :seller, :loads, [0]) == [1]
  expect levels(deal, :seller, :loads, [0]) == [4]
  expect levels(deal, :buyer, :loads, [0]) == [0]
}

test "cash moves on its day, and the advance is repaid on the last" {
  expect levels(sample(), :seller, :cash, [0, 44, 45]) == [500, 500, 800]
  expect levels(sample(), :buyer, :cash, [0, 29, 30, 45, 89, 90]) == [0, 0, 500, 200, 200, 100]
}

test "the broker's loan adds nothing to the buyer's unborrowed cash" {
  deal = Deal { ..sample(), advance: each(0, 100, 500) }
  expect levels(deal, :buyer, :unborrowed_cash, [0, 29, 30, 45, 90]) == [-100, -100, 400, 100, 100]
}

test "a wary trader counts only what's guaranteed" {
  var deal = sample()
  expect levels(deal, :seller, :sure_cash, [90]) == [500]
  expect levels(deal, :buyer, :vouched_camels, [90]) == [0]
  deal.is_guaranteed = true
  deal.seller.vouches = true
  expect levels(deal, :seller, :sure_cash, [44, 45]) == [500, 800]
  expect levels(deal, :buyer, :vouched_camels, [19, 20]) == [0, 1]
}

test "one trader's gain is the other's loss" {
  expect gain(sample(), :seller) == 0
  expect gain(Deal { ..sample(), paid_later: 370 }, :seller) == 70
  expect gain(Deal { ..sample(), paid_later: 370 }, :buyer) == -70
}

test "an offer is refused if any need is unmet on any of its days" {
  milk = Need { count: :milk, at_least: 11, first: 0, last: 40 }
  longer = Need { ..milk, last: 41 }
  expect accepts(market, sample(), :seller, [milk])
  expect not accepts(market, sample(), :seller, [milk, longer])
  expect shortfall(market, sample(), :seller, longer) == Shortfall { day: 41, level: 8 }
}
