import ./deal { Fee, Loan, Lot, Pledge, Sale }
import ./needs { gain, level }
import ./player { items, one_line, read_slate, shape_of }
import ./tales
import ./terms
import ./words

// Leaves out what no line of terms can write, such as a day for a sale of nothing.
fn as_written(take deal: Deal) -> Deal {
  for side in Side.all {
    for edit lot in deal.pledge(side).lots {
      if lot.sale.count == 0 { lot.sale = Sale {} }
      if lot.loan.count == 0 { lot.loan = Loan {} }
    }
  }

  if deal.fee.amount == 0 { deal.fee = Fee {} }
  if deal.paid_later > 0 and deal.due > 0 { return deal }
  Deal { ..deal, paid_later: 0, due: 0, is_guaranteed: false }
}

fn check_read_back(deal: Deal) {
  for tale in tales.all {
    var page = Page()
    show(tale, deal, edit page)
    expect read_slate(tale, one_line(page)) == deal
  }
}

test "what the slate says is the deal, with nothing added or left out" (deal: Deal) {
  check_read_back(as_written(deal))
}

test "the slate reads back each promise by itself, from either trader and at its smallest" {
  var deal = Deal {}
  edit pledge = deal.pledge(each(Side.all))
  match each(0..4) {
    0 => pledge.gives_lift = true
    1 => pledge.vouches = true
    2 => pledge.lots[each(0..4)].sale = Sale { count: 1, day: each(0, 1, 90) }
    else => pledge.lots[each(0..4)].loan = Loan {
      count: 1,
      first: each(0, 1),
      last: each(1, 89, 90),
    }
  }

  check_read_back(deal)
}

test "the slate reads back each sum by itself, however small" {
  check_read_back(
    each(
      Deal {},
      Deal { paid_today: 1 },
      Deal { paid_later: 1, due: each(1, 90), is_guaranteed: each(true, false) },
      Deal { advance: 1 },
      Deal { fee: Fee { amount: 1, payer: each(Side.all) } },
    )
  )
}

test "the slate names the driver before the passenger" {
  var page = Page()
  show(tales.all[1], Deal { buyer: Pledge { gives_lift: true } }, edit page)
  expect one_line(page) == "Your slate says: - Amina drives Jama and the loads home by lorry."
}

test "the prices page gives the figures that traders judge by" {
  var page = Page()
  tale = tales.all[each(0..tales.all.size)]
  show_prices(tale, edit page)
  prices = items(one_line(page))
  for kind, animal in Animal.all {
    sold = Deal {}.with_sale(:seller, animal, Sale { count: 1 })
    milk = level(tale.means, sold, :buyer, :milk, 0) - level(tale.means, Deal {}, :buyer, :milk, 0)
    expect milk == Int(animal.litres)
    expect prices[kind].starts_with("A {animal.noun} is worth $")
    expect shape_of(prices[kind]).1 == [gain(sold, :buyer), milk].filter(number => number > 0)
  }

  expect prices[2].ends_with("carries one load. A lorry takes three.")
  lift = Deal { buyer: Pledge { gives_lift: true } }
  camel = Deal {}.with_sale(:buyer, :pack_camel, Sale { count: 1 })
  loads = [Deal {}, camel, lift].map(deal => level(tale.means, deal, :seller, :loads, 0))
  expect (loads[1] - loads[0], loads[2] - loads[0]) == (1, 3)
  expect prices[4..] == [
    "Loans, lifts and guarantees are favours, and have no price.",
    "Today is day 0, and the rains come on day 90.",
    "You have ${tale.means.purse} of your own, to lend or to stand guarantee with.",
  ]
}

test "an excuse names whoever would overreach, with what they have and what they'd promise" {
  (deal, expected) = each(
    (
      Deal {}.with_loan(:seller, :young_camel, Loan { count: 4 }),
      "Dualeh has 3 young camels, and that would promise 4 in all.",
    ),
    (
      Deal { seller: Pledge { vouches: true } }.with_sale(:seller, :goat, Sale { count: 1 })
        .with_loan(:seller, :milk_camel, Loan { count: 3 }),
      "Dualeh has 2 milk camels, and that would promise 3 in all.",
    ),
    (
      Deal {}.with_sale(:buyer, :goat, Sale { count: 1 }),
      "Ifrah has 0 goats, and that would promise 1 in all.",
    ),
    (Deal { seller: Pledge { gives_lift: true } }, "Dualeh has no lorry."),
    (
      Deal { paid_later: 500, due: 59, advance: 20 },
      "Ifrah has $450 in hand, and $400 more on day 60, and would be $30 short on day 59.",
    ),
    (
      Deal { paid_later: 851, due: 90 },
      "Ifrah has $450 in hand, and $400 more on day 60, and would be $1 short on day 90.",
    ),
    (
      Deal { paid_later: 301, due: 9, is_guaranteed: true },
      "Your purse holds $300, to cover all that you lend and guarantee.",
    ),
  )
  tale = tales.all[3]
  overreach = tale.means.overreach(deal) else panic("none of these can be kept")
  expect excuse(tale, deal, overreach) == expected
}

test "any deal that a line can write is written by its typed form" (drawn: Deal) {
  var deal = as_written(drawn)
  for side in Side.all {
    edit pledge = deal.pledge(side)
    pledge.vouches = pledge.vouches and pledge.lots.any(lot => lot.sale.count > 0)
    for edit lot in pledge.lots { lot.loan.last = max(lot.loan.first, lot.loan.last) }
  }

  tale = tales.all[0]
  expect terms.amend(tale, Deal {}, words.split(as_typed(tale, deal))) == deal
}
