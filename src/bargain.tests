import ./means { Overreach, Stock }

// The seller needs $300 today, and the buyer, who has $500, needs to keep $100.
fn new_bargain() -> Bargain {
  Bargain.new(Facts {
    means: Means {
      seller: Stock {},
      buyer: Stock {},
      cash: 500,
      savings: 0,
      savings_day: 0,
      purse: 0,
    },
    seller_needs: [Need { count: :cash, at_least: 300, first: 0, last: 90 }],
    buyer_needs: [Need { count: :cash, at_least: 100, first: 0, last: 90 }],
  })
}

test "a deal closes only once both traders have heard and accepted it" {
  var bargain = new_bargain()
  bargain.write(Deal { paid_today: 350 })
  expect bargain.offer(:seller)
  expect bargain.agreement() is none
  expect bargain.offer(:buyer)
  expect bargain.agreement() == Deal { paid_today: 350 }
}

test "a broker can't get each trader's word on different terms" {
  var bargain = new_bargain()
  bargain.write(Deal { paid_today: 400 })
  expect bargain.offer(:seller)
  bargain.write(Deal { paid_today: 300 })
  expect bargain.offer(:buyer)
  expect bargain.agreement() is none
}

test "a deal that can't be kept leaves the slate as it was" {
  var bargain = new_bargain()
  bargain.write(Deal { paid_today: 500 })
  expect bargain.write(Deal { paid_today: 501 }) fails Overreach.money(0)
  expect bargain.slate == Deal { paid_today: 500 }
}
