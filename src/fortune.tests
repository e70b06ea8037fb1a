import ./deal { Fee, Loan, Sale }
import ./tales/wedding

fn luck(fortune: Fortune, deal: Deal) -> List<Luck> {
  Side.all.map(side => fortune.luck(wedding.story.facts(), deal, side))
}

fn with_goats_lent(count: Int) -> Deal {
  Deal { paid_today: 550, paid_later: 300, due: 40 }.with_sale(:seller, :milk_camel, Sale {
    count: 1,
  }).with_loan(:buyer, :goat, Loan { count })
}

test "a kind season touches nobody" {
  expect luck(:kind, with_goats_lent(4)) == [:untouched, :untouched]
}

test "a dry season hurts a trader who has only just enough milk" {
  expect luck(:dry, with_goats_lent(4)) == [:hurt, :untouched]
  expect luck(:dry, with_goats_lent(5)) == [:protected, :untouched]
}

test "the cough hurts the buyer of a camel that wasn't vouched for" {
  var deal = with_goats_lent(4)
  expect luck(:cough, deal) == [:untouched, :hurt]
  deal.seller.vouches = true
  expect luck(:cough, deal) == [:untouched, :protected]
}

test "late money hurts a seller who is waiting for it without a guarantee" {
  deal = with_goats_lent(4)
  expect luck(:late_money, Deal { ..deal, due: each(40, 59) }) == [:hurt, :untouched]
  expect luck(:late_money, Deal { ..deal, is_guaranteed: true }) == [:protected, :untouched]
  expect luck(:late_money, Deal { ..deal, due: 60 }) == [:untouched, :untouched]
}

test "money that was spent on a need can't stand in for late savings" {
  expect luck(:late_money, Deal { ..with_goats_lent(4), paid_later: 100 }) == [:hurt, :untouched]
}

test "late money hurts nobody who isn't owed any, or whose buyer has enough without it" {
  deal = Deal { ..with_goats_lent(4), paid_today: 400, paid_later: each(0, 150), due: 40 }
  expect luck(:late_money, deal) == [:untouched, :untouched]
  expect luck(:late_money, Deal { paid_today: 900, advance: 300 }) == [:untouched, :untouched]
}

test "the cough doesn't touch a deal in which no camel is sold" {
  deal = Deal {}.with_sale(:seller, :goat, Sale { count: 1 })
    .with_loan(:seller, :milk_camel, Loan { count: 1 })
  expect luck(:cough, deal) == [:untouched, :untouched]
}

test "money that the buyer paid as a fee can't stand in for late savings" {
  deal = Deal { ..with_goats_lent(4), paid_today: 400, paid_later: 150, due: 40 }
  (payer, sellers_luck) = each((Side.buyer, Luck.hurt), (Side.seller, Luck.untouched))
  expect luck(:late_money, Deal { ..deal, fee: Fee { amount: 1, payer } })
    == [sellers_luck, :untouched]
}
