import ./deal { Fee, Loan, Lot, Sale }

const market = Means {
  seller: Stock { milk_camels: 2 },
  buyer: Stock { goats: 3, has_lorry: true },
  cash: 400,
  savings: 300,
  savings_day: 30,
  purse: 250,
}

fn milk_camels(sold: Head, lent: Head, vouches: Bool = false) -> Deal {
  var deal = Deal { seller: Pledge { vouches } }
  deal.seller.lots[0] = Lot { sale: Sale { count: sold }, loan: Loan { count: lent } }
  deal
}

test "an animal can be sold, lent or kept as a replacement, but only one of those" {
  expect market.overreach(milk_camels(1, 1)) is none
  expect market.overreach(milk_camels(1, 0, vouches: true)) is none
  expect market.overreach(milk_camels(2, 1)) == :animals(:seller, :milk_camel)
  expect market.overreach(milk_camels(1, 1, vouches: true)) == :animals(:seller, :milk_camel)
}

test "only a trader with a lorry can give a lift" {
  expect market.overreach(Deal { buyer: Pledge { gives_lift: true } }) is none
  expect market.overreach(Deal { seller: Pledge { gives_lift: true } }) == :lorry(:seller)
}

test "savings can't be paid before they arrive" {
  expect market.overreach(Deal { paid_today: 400, paid_later: 300, due: 30 }) is none
  expect market.overreach(Deal { paid_today: 400, paid_later: 300, due: 29 }) == :money(29)
  expect market.overreach(Deal { paid_today: 401 }) == :money(0)
}

test "a buyer can spend an advance, but has to be able to repay it" {
  expect market.overreach(Deal { paid_today: 600, advance: 200 }) is none
  expect market.overreach(Deal { paid_today: 600, paid_later: 101, due: 30, advance: 200 })
    == :money(90)
}

test "the broker's purse covers the advance and the guarantee together" {
  deal = Deal { paid_later: 150, due: 30, is_guaranteed: true, advance: 100 }
  expect market.overreach(deal) is none
  expect market.overreach(Deal { ..deal, advance: 101 }) == :purse
}

test "the buyer's fee comes out of today's money, and out of what's left for later" {
  fee = Fee { amount: 50, payer: :buyer }
  expect market.overreach(Deal { fee, paid_today: 350, paid_later: 300, due: 30 }) is none
  expect market.overreach(Deal { fee, paid_today: 351 }) == :money(0)
  expect market.overreach(Deal { fee, paid_today: 351, advance: 1 }) is none
  expect market.overreach(Deal { fee, paid_today: 350, paid_later: 301, due: 30 }) == :money(30)
}

test "the seller's fee comes out of today's payment" {
  deal = Deal { fee: Fee { amount: 400, payer: :seller }, paid_later: 250, due: 30 }
  expect market.overreach(Deal { ..deal, paid_today: 400 }) is none
  expect market.overreach(Deal { ..deal, paid_today: 399, is_guaranteed: each(true, false) })
    == :sellers_fee
}

test "a fee doesn't add to the broker's purse" {
  deal = Deal { fee: Fee { amount: 50, payer: each(Side.all) }, paid_today: 50, advance: 251 }
  expect market.overreach(deal) == :purse
}
