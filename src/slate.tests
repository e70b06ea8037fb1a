import ./deal { Loan, Lot, Pledge, Sale }
import ./player { one_line, read_slate }
import ./tales

// Leaves out what no line of terms can write, such as a day for a sale of nothing.
fn as_written(take deal: Deal) -> Deal {
  for side in Side.all {
    for edit lot in deal.pledge(side).lots {
      if lot.sale.count == 0 { lot.sale = Sale {} }
      if lot.loan.count == 0 { lot.loan = Loan {} }
    }
  }

  if deal.paid_later > 0 and deal.due > 0 { return deal }
  Deal { ..deal, paid_later: 0, due: 0, is_guaranteed: false }
}

fn check_read_back(deal: Deal) {
  for tale in tales.all {
    var page = Page()
    show(tale, deal, edit page)
    expect read_slate(tale, one_line(page)) == deal
  }
}

test "what the slate says is the deal, with nothing added or left out" (deal: Deal) {
  check_read_back(as_written(deal))
}

test "the slate reads back each promise by itself, from either trader and at its smallest" {
  var deal = Deal {}
  edit pledge = deal.pledge(each(Side.all))
  match each(0..4) {
    0 => pledge.gives_lift = true
    1 => pledge.vouches = true
    2 => pledge.lots[each(0..4)].sale = Sale { count: 1, day: each(0, 1, 90) }
    else => pledge.lots[each(0..4)].loan = Loan {
      count: 1,
      first: each(0, 1),
      last: each(1, 89, 90),
    }
  }

  check_read_back(deal)
}

test "the slate reads back each sum by itself, however small" {
  check_read_back(
    each(
      Deal {},
      Deal { paid_today: 1 },
      Deal { paid_later: 1, due: each(1, 90), is_guaranteed: each(true, false) },
      Deal { advance: 1 },
    )
  )
}

test "the slate names the driver before the passenger" {
  var page = Page()
  show(tales.all[1], Deal { buyer: Pledge { gives_lift: true } }, edit page)
  expect one_line(page) == "Your slate says: - Amina drives Jama and the loads home by lorry."
}
