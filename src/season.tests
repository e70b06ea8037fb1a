import ./deal { Fee, Loan, Pledge, Sale }
import ./device { Device }
import ./draft { morning_count }
import ./morning
import ./player { items, one_line, read_need, between }
import ./tales
import ./words { mention, split }

// Returns the ending for a broker who has learned every need, or none of them.
fn ending(tale: Tale, fortune: Fortune, deal: Deal, has_listened: Bool = true) -> Text {
  var talk = Talk.new(tale), page = Page()
  if has_listened {
    for side in Side.all {
      talk.pour(tale, side, edit page)
      cues = tale.trader(side).concerns.flat_map(concern => [concern.cues[0], concern.cues[0]])
      for word in ["family"] + cues { expect talk.ask(tale, side, [word], edit page) }
    }
  }

  page = Page()
  tell(tale, fortune, deal, talk, edit page)
  one_line(page)
}

test "a careful deal earns the best ending in every season, with what came of each need" {
  tale = tales.all[each(0..tales.all.size)]
  told = ending(tale, each(tale.fortunes), tale.solution)
  expect told.ends_with("and they bring the tea.") and not told.contains("never found out")
  for concern in tale.seller.concerns + tale.buyer.concerns {
    expect told.contains(concern.outcome.replace("\n", " "))
  }
}

test "a broker who never asked hears each need afterward, as it was judged" {
  tale = tales.all[each(0..tales.all.size)]
  told = ending(tale, :kind, tale.solution, has_listened: false)
  var missed = items(told)
  for trader in [tale.seller, tale.buyer] {
    for concern in trader.concerns {
      words = between(missed.remove(0), "{trader.name} needed ", ", {concern.purpose}.")
      expect read_need(words) == concern.need
    }
  }

  expect missed.is_empty() and told.ends_with("You know that some of it was luck.")
}

test "the season's luck is told of the right trader, who is named at the end if it hurt" {
  careful = tales.all[2].solution
  careless = Deal { ..careful, seller: Pledge { ..careful.seller, vouches: false } }.with_loan(
    :seller,
    :goat,
    Loan { count: 3, last: 29 },
  )
  (fortune, deal, opening, mishap, hurt) = each(
    (Fortune.dry, careful, "shrank every well", "the litre that you'd left Guled to spare", ""),
    (Fortune.dry, careless, "shrank every well", "had left Guled none to spare", "Guled"),
    (
      Fortune.dry,
      careless,
      "shrank every well",
      "the litre that you'd left Sahra to spare",
      "Guled",
    ),
    (Fortune.cough, careful, "the cough", "Guled bought caught the cough. Sahra had vouched", ""),
    (Fortune.cough, careless, "the cough", "Guled bought caught the cough, and nobody", "Guled"),
    (
      Fortune.late_money,
      careful,
      "everybody's money",
      "Guled's money was 20 days late. On day 45 you counted $500 out of your own purse for Sahra",
      "",
    ),
    (
      Fortune.late_money,
      Deal { ..careful, is_guaranteed: false },
      "everybody's money",
      "Guled's money was 20 days late, and nobody had guaranteed it. Sahra came for $500 on day 45",
      "Sahra",
    ),
  )
  told = ending(tales.all[2], fortune, deal)
  expect between(told, "A SEASON LATER ", ".").contains(opening)
  expect told.contains(mishap)
  expect told.ends_with(
    if hurt == "" {
      "they bring the tea."
    } else {
      "it cost {hurt} more than it had to, and the news had warned of it."
    }
  )
}

test "what was lent comes back to its owner, and the market names who did better" {
  expect settlement(tales.all[3], tales.all[3].solution) == [
    "Ifrah sent back Dualeh's milk camel with the first rain.",
    "Ifrah sent back Dualeh's goat with the first rain.",
    "Dualeh sent back Ifrah's pack camel after day 9.",
    "Ifrah has paid the last $200.",
    "Your $150 came back, wrapped in a cloth.",
    "The market reckons that the bargain was even, to the dollar.",
  ]
  lift =
    Deal { buyer: Pledge { gives_lift: true } }.with_sale(:seller, :pack_camel, Sale { count: 1 })
  (price, winner) = each((599, "Amina"), (601, "Jama"))
  expect settlement(tales.all[1], Deal { ..lift, paid_today: price }) == [
    "Amina's lorry made the trip, with one puncture.",
    "The market reckons that {winner} had the better of it, by $1.",
  ]
}

test "the ending tells of a sick camel only if the buyer had one by day 60, vouched for or not" {
  (tale, vouches) = (tales.all[3], each(false, true))
  (milker_day, young_day) = (each(0, 60, 61, 90), each(0, 60, 61, 90))
  deal = Deal { seller: Pledge { vouches } }
    .with_sale(:seller, :milk_camel, Sale { count: 1, day: milker_day })
    .with_sale(:seller, :young_camel, Sale { count: 2, day: young_day })
    .with_sale(:seller, :goat, Sale { count: 1 })
    .with_sale(:buyer, :pack_camel, Sale { count: 1 })
  (told, is_early) = (ending(tale, :cough, deal), min(milker_day, young_day) <= 60)
  expect told.contains("caught the cough") == is_early
  expect told.contains("more than it had to") == (is_early and not vouches)
}

// Returns the deal, and others that may meet the same needs in another way.
fn variations(deal: Deal) -> List<Deal> {
  var deals: List<Deal> = [deal, Deal { ..deal, seller: Pledge { ..deal.seller, vouches: false } }]
  if deal.is_guaranteed {
    total = deal.paid_by(last_day)
    deals.push(Deal {
      seller: deal.seller,
      buyer: deal.buyer,
      paid_today: total,
      advance: deal.paid_later,
    })
  }

  for side in Side.all {
    var by_lorry = deal.with_loan(side, :pack_camel, Loan {})
    by_lorry.pledge(side).gives_lift = true
    deals.push(by_lorry)
  }

  deals
}

// Rule 13.
test "a morning's ending tells of a loan, a lift or a guarantee only if the deal had one" {
  var carried_either_way = 0
  for number in 1..=morning_count {
    tale = morning.tale_of(number)
    facts = tale.facts()
    solution = tale.solution
    for deal in variations(solution) {
      if tale.means.overreach(deal) is not none
          or not Side.all.all(side => facts.suits(side, deal)) {
        continue
      }

      if Device.lift.is_in(deal) and solution.buyer.lot(:pack_camel).loan.count > 0 {
        carried_either_way += 1
      }

      for fortune in tale.fortunes {
        told = ending(tale, fortune, deal)
        expect mention(split(told), "lorry cab lift ride rode") == Device.lift.is_in(deal)
        expect told.contains(" sent back ") == Device.lent_animal.is_in(deal)
        expect told.contains("Your $") == Device.advance.is_in(deal)
        expect deal.is_guaranteed or not told.contains("your own purse")
        expect deal.seller.vouches or not told.replace("nobody had vouched", "").contains("vouched")
      }
    }
  }

  expect carried_either_way > 0
}

// Rule 13.
test "a fee adds one sentence to the ending, with its payer and its sum" (deal: Deal) {
  for tale in tales.all {
    without = ending(tale, :kind, Deal { ..deal, fee: Fee {} })
    expect not without.contains("paid you")
    for (payer, name) in [(Side.seller, tale.seller.name), (Side.buyer, tale.buyer.name)] {
      for amount in [0, 1, deal.fee.amount] {
        told = if amount > 0 {
          "{name} paid you ${amount.with_commas()} for your trouble. "
        } else {
          ""
        }

        expect ending(tale, :kind, Deal { ..deal, fee: Fee { amount, payer } })
          == without.replace("The market reckons", "{told}The market reckons")
      }
    }
  }
}
