// Rule 5, checked against a model that walks through the season and moves each animal and dollar.
import ./deal { Animal, Day, Deal, Fee, Loan, Sale }
import ./draft { MorningNumber }
import ./morning
import ./needs { Count }
import ./player { one_line, single_spaced }
import ./tales
import ./talk { Talk }

type Household {
  owned: List<Int>,
  kept: List<Int>,
  bought_camels: Int = 0,
  cash: Int = 0,
  sure: Int = 0,
}

// Returns what this side has on each day of the season.
fn diary(tale: Tale, deal: Deal, side: Side, count: Count) -> List<Int> {
  is_seller = side == :seller
  stock = if is_seller { tale.means.seller } else { tale.means.buyer }
  (mine, theirs) = if is_seller { (deal.seller, deal.buyer) } else { (deal.buyer, deal.seller) }
  herd: List<Int> = [stock.milk_camels, stock.young_camels, stock.pack_camels, stock.goats]
  var home = Household { owned: herd, kept: herd }
  var gain = (deal.paid_today + deal.paid_later) * if is_seller { 1 } else { -1 }
  for kind, price in [900, 400, 600, 50] {
    gain += price * (theirs.lots[kind].sale.count - mine.lots[kind].sale.count)
  }

  fee = if deal.fee.payer == side { deal.fee.amount } else { 0 }
  gain -= fee
  home.cash -= fee
  home.sure -= fee

  var days = List<Int>()
  for day in 0..=90 {
    for (pledge, sign) in [(theirs, 1), (mine, -1)] {
      for kind, lot in pledge.lots {
        if lot.sale.day == day {
          home.owned[kind] += sign * lot.sale.count
          home.kept[kind] += sign * lot.sale.count
          if sign == 1 and kind < 3 { home.bought_camels += lot.sale.count }
        }

        if lot.loan.first == day { home.kept[kind] += sign * lot.loan.count }
        if lot.loan.last + 1 == day { home.kept[kind] -= sign * lot.loan.count }
      }
    }

    paid = (if day == 0 { deal.paid_today } else { 0 })
      + if day == deal.due { deal.paid_later } else { 0 }
    if is_seller {
      home.cash += paid
      if deal.is_guaranteed { home.sure += paid } else { home.sure = deal.paid_today - fee }
    } else {
      home.cash -= paid
      if day == 0 { home.cash += tale.means.cash + deal.advance }
      if day == tale.means.savings_day { home.cash += tale.means.savings }
      if day == 90 { home.cash -= deal.advance }
      home.sure = home.cash
    }

    days.push(match count {
      :milk => 6 * home.kept[0] + home.kept[3]
      :loads => home.kept[2] + if theirs.gives_lift { 3 } else { 0 }
      :she_camels => home.owned[0] + home.owned[1]
      :vouched_camels => if theirs.vouches { home.bought_camels } else { 0 }
      :cash => home.cash
      :sure_cash => home.sure
      :unborrowed_cash => home.cash - if is_seller or day == 90 { 0 } else { deal.advance }
      :gain => gain
    })
  }

  days
}

type Few = Int where 0 <= it <= 6
type Fifties = Int where 0 <= it <= 14

type Term =
  | sell(Side, Animal, Few, Day)
  | lend(Side, Animal, Few, Day, Day)
  | pay_today(Fifties)
  | pay_later(Fifties, Day, is_guaranteed: Bool)
  | advance(Few)
  | lift(Side)
  | vouch(Side)
  | fee(Side, u8)

fn with_term(take deal: Deal, term: Term) -> Deal {
  match term {
    :sell(side, animal, count, day) => return deal.with_sale(side, animal, Sale { count, day })
    :lend(side, animal, count, a, b) => {
      return deal.with_loan(side, animal, Loan { count, first: min(a, b), last: max(a, b) })
    }
    :pay_today(fifties) => deal.paid_today = 50 * fifties
    :pay_later(fifties, due, is_guaranteed) => {
      return Deal { ..deal, paid_later: 50 * fifties, due, is_guaranteed }
    }
    :advance(fifties) => deal.advance = 50 * fifties
    :lift(side) => deal.pledge(side).gives_lift = true
    :vouch(side) => deal.pledge(side).vouches = true
    :fee(payer, amount) => deal.fee = Fee { amount: Int(amount), payer }
  }

  deal
}

// These two are the model's own wording, so that a slip in the game's isn't made in both.
fn expected_approval(concern: Concern) -> Text {
  opening = match concern.need.count {
    :milk => "There's milk enough"
    :loads => "There's carriage enough"
    :she_camels => "I'd own what I must"
    :vouched_camels => "I'd have a guarantee"
    :cash => "The money is there in time"
    :sure_cash => "The money is safe"
    :unborrowed_cash => "I'd have enough of my own"
    :gain => return "The price is one that I can live with."
  }

  "{opening} {concern.purpose}."
}

fn expected_objection(concern: Concern, day: Int, had: Int) -> Text {
  (count, needed) = (concern.need.count, concern.need.at_least)
  when = if day == 0 { "today" } else { "on day {day}" }
  match count {
    :gain => "I come out ${(-had).with_commas()} behind, and I can't lose more than ${-needed}, {concern.purpose}."
    :cash if day != concern.need.first =>
      "Once I've put down ${needed} {concern.purpose}, I'm ${needed - had} short {when}."
    else =>
      "I'd have {amount(count, had)} {when}, and I need {amount(count, needed)} {concern.purpose}."
  }
}

fn check_reply(tale: Tale, side: Side, opening: Deal, terms: [Term], is_told: Bool) {
  trader = tale.trader(side)
  var bargain = Bargain.new(tale.facts()), talk = Talk.new(tale), chatter = Page()
  bargain.write(opening)

  // A term that nobody could keep is left out.
  for term in terms {
    bargain.write(with_term(bargain.slate, term)) catch _ {}
  }

  if is_told {
    talk.pour(tale, side, edit chatter)
    for word in ["family"]
        + trader.concerns.flat_map(concern => [concern.cues[0], concern.cues[0]]) {
      expect talk.ask(tale, side, [word], edit chatter)
    }
  }

  var page = Page(), unmet = List<Concern>()
  hear_offer(tale, side, edit bargain, edit talk.rapport(side), edit page)
  said = one_line(page)
  handed_over = bargain.slate.seller.lots.sum(lot => Int(lot.sale.count) + lot.loan.count)
  warning = if handed_over == 0 {
    "(None of {tale.seller.name}'s animals is on the slate.) "
  } else {
    ""
  }

  var approvals = List<Text>(), objections = List<Text>()
  for concern in trader.concerns {
    need = concern.need
    days = diary(tale, bargain.slate, side, need.count)
    if days[need.first..=need.last].find_where(level => level < need.at_least) is some(offset) {
      unmet.push(concern)
      day = need.first + offset
      if is_told { objections.push(expected_objection(concern, day, days[day])) }
    } else if is_told {
      approvals.push(expected_approval(concern))
    }
  }

  name = trader.name
  (speech, ending) = if unmet.is_empty() {
    (approvals + [trader.assent], "({name} accepts these terms.)")
  } else if not is_told {
    (
      ["It won't do."],
      "Something hasn't been said. You wait. {name}: \"{unmet[0].hint}\" ({name} refuses these terms.)",
    )
  } else {
    if not approvals.is_empty() { approvals.push("But no.") }
    (approvals + objections, "({name} refuses these terms.)")
  }

  expect said == single_spaced("{warning}{name}: \"{speech.join(" ")}\" {ending}")
}

test "verdicts and reasons match the model, whether or not the needs are known" (
  terms: List<Term>,
) {
  for tale in tales.all {
    for side in Side.all {
      for opening in [tale.buyer.stated_terms, Deal {}] {
        check_reply(tale, side, opening, terms, is_told: true)
        check_reply(tale, side, opening, terms, is_told: false)
      }
    }
  }
}

// Drawn terms seldom add up to a deal that anyone would take, so these start from one that both do.
test "they match it too when a deal that suits both is changed a little" (term: Term) {
  for tale in tales.all {
    for side in Side.all {
      check_reply(tale, side, tale.solution, [term], is_told: true)
      check_reply(tale, side, tale.solution, [term], is_told: false)
    }
  }
}

test "the model agrees on every count and every day, whatever the deal" (deal: Deal) {
  // A loan can't be written to end before it begins.
  var ordered = deal
  for side in Side.all {
    for edit lot in ordered.pledge(side).lots {
      (first, last) = (lot.loan.first, lot.loan.last)
      lot.loan = Loan { ..lot.loan, first: min(first, last), last: max(first, last) }
    }
  }

  for tale in tales.all {
    for side in Side.all {
      for count in Count.all {
        for day, had in diary(tale, ordered, side, count) {
          expect level(tale.means, ordered, side, count, day) == had
        }
      }
    }
  }
}

test "the traders of a numbered morning answer as the model does" (
  number: MorningNumber,
  terms: List<Term>,
) {
  tale = morning.tale_of(number)
  for side in Side.all {
    for opening in [tale.solution, Deal {}] {
      check_reply(tale, side, opening, terms, is_told: true)
      check_reply(tale, side, opening, terms, is_told: false)
    }
  }
}
