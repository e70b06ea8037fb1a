import ./deal { Animal, Day, Pledge, last_day }
import ./lines/written {
  Thing, camel_sold, list_joiners, pick, slate_without, written, written_or_none,
}
import ./tales

test "one deal can be worded in many ways" {
  line = each(
    "sell a milk camel for $600 and 5 goats",
    "Warsame buys Subax for 600 dollars plus five goats",
    "Hodan gives Warsame the camel; Warsame pays Hodan 600 today, Warsame gives 5 goats to Hodan.",
    "5 goats and $600 for a camel",
  )
  expect written(line)
    == Deal { ..camel_sold, paid_today: 600 }.with_sale(:buyer, :goat, Sale { count: 5 })
}

test "timing, loans and guarantees" {
  deal = written(
    "sell the camel on day 20, lend 4 goats for 60 days, pay 500 now and 300 on day 40, "
      + "I guarantee it, I lend Warsame $100, Hodan vouches for a camel, give Hodan a lift"
  )
  expected = Deal {
    seller: Pledge { vouches: true },
    buyer: Pledge { gives_lift: true },
    paid_today: 500,
    paid_later: 300,
    due: 40,
    is_guaranteed: true,
    advance: 100,
  }

  expect deal
    == expected.with_sale(:seller, :milk_camel, Sale { count: 1, day: 20 })
      .with_loan(:buyer, :goat, Loan { count: 4, last: 59 })
}

test "lending carries over an and, but not over a for" {
  expect written("lend a camel and 2 goats").buyer.lot(:goat).loan.count == 2
  expect written("lend a camel for 2 goats").buyer.lot(:goat).sale.count == 2
}

test "a term replaces the earlier one on the same thing, and leaves the rest" {
  expect written("pay 500", written("sell the camel for 900"))
    == Deal { ..camel_sold, paid_today: 500 }
}

test "terms that a deal can't hold are refused, and not bent to fit" {
  line = each(
    "give goats",
    "give -1 goats",
    "pay -5",
    "pay 10000001",
    "pay 300 later",
    "pay 100 on day 5 and 100 on day 6",
    "Hodan pays 50",
    "sell a camel until day 9",
    "sell a pack camel",
    "sell camel $900",
    "lend a goat from day 9 until day 8",
    "I give a goat",
    "I lend Hodan 50",
    "Warsame lends 50",
    "I lend 50 on day 5",
    "guarantee",
    "pay 300 on day 9, guarantee 100",
    "pay 300 on day 9, Warsame guarantees the payment",
    "vouch",
    "drop",
  )
  expect written(line) fails Muddle { .. }
}

test "a loan covers as many days as it was given, in any order, or runs past the season" {
  order = each(
    "lend 4 goats START LENGTH",
    "lend 4 goats LENGTH START",
    "lend LENGTH START 4 goats",
    "START lend 4 goats LENGTH",
    "LENGTH lend 4 goats START",
  )
  (start, lead) = (each("from day N", "in N days"), each("for", "for the"))
  for first in 0..=last_day {
    for days in [1, 2, 30, 90 - first, 91 - first, 92 - first].filter(days => days > 0) {
      line = order
        .replace("LENGTH", "{lead} {days} days")
        .replace("START", start.replace("N", "{first}"))
      if first + days > 91 {
        expect written(line) fails Muddle { .. }
      } else {
        loan = written(line).buyer.lot(:goat).loan
        expect (loan.count, loan.first, loan.last - loan.first + 1) == (4, first, days)
      }
    }
  }
}

type Few = Int where 1 <= it <= 9

// Something that a player means to say, in tale 1.
type Meaning =
  | sell(is_camel: Bool, Few, Day)
  | lend(is_camel: Bool, Few, Day, Day)
  | pay(Few, Day)
  | advance(Few)
  | fee(Side?, Few, is_stated: Bool)
  | drop_fee
  | lift
  | drop_goats

fn animal_of(is_camel: Bool) -> (Side, Animal) {
  if is_camel { (:seller, :milk_camel) } else { (:buyer, :goat) }
}

// Returns the words for a meaning, the name of the term that it sets, and the deal that it leaves.
fn model(meaning: Meaning, deal: Deal) -> (Text, Text, Deal) {
  match meaning {
    :sell(is_camel, count, day) => {
      (side, animal) = animal_of(is_camel)
      sold = deal.with_sale(side, animal, Sale { count, day })
      ("give {count} {animal.noun}s on day {day}", "{animal} sale", sold)
    }
    :lend(is_camel, count, a, b) => {
      (side, animal) = animal_of(is_camel)
      (first, last) = (min(a, b), max(a, b))
      lent = deal.with_loan(side, animal, Loan { count, first, last })
      ("lend {count} {animal.noun}s from day {first} until day {last}", "{animal} loan", lent)
    }
    :pay(amount, 0) => ("pay ${amount} today", "today", Deal { ..deal, paid_today: amount })
    :pay(amount, due) =>
      ("pay ${amount} on day {due}", "later", Deal { ..deal, paid_later: amount, due })
    :advance(amount) => ("I lend ${amount}", "advance", Deal { ..deal, advance: amount })
    :fee(payer, amount, is_stated) => {
      opening = match payer {
        some(side) => "the {side} pays me"
        none => if is_stated { "my fee is" } else { "pay me" }
      }

      ("{opening} ${amount}", "fee", Deal { ..deal, fee: Fee { amount, payer: payer else :buyer } })
    }
    :drop_fee => ("drop my fee", "", Deal { ..deal, fee: Fee {} })
    :lift =>
      ("give a lift", "lift", Deal { ..deal, buyer: Pledge { ..deal.buyer, gives_lift: true } })
    :drop_goats => {
      cleared = deal.with_sale(:buyer, :goat, Sale {}).with_loan(:buyer, :goat, Loan {})
      ("drop the goats", "", cleared)
    }
  }
}

// Returns the deal when a meaning is joined to something that `doer` does, or none if they can't do
// it. `plain` is the deal that it leaves by itself.
fn joined_to_deed(doer: Side, meaning: Meaning, before: Deal, take plain: Deal) -> Deal? {
  match meaning {
    :sell(is_camel, _, _) | :lend(is_camel, _, _, _) if animal_of(is_camel).0 != doer => return none
    :pay(_, _) if doer == :seller => return none
    :fee(none, _, false) => plain.fee.payer = doer
    :lift => {
      plain = before
      plain.pledge(doer).gives_lift = true
    }
    else => {}
  }

  plain
}

fn names_later_day(meaning: Meaning) -> Bool {
  match meaning {
    :sell(_, _, day) | :pay(_, day) => day > 0
    :lend(_, _, a, b) => max(a, b) > 0
    else => false
  }
}

test "every part of a line reaches the slate, unless a later part would undo it" (
  lines: List<List<(Meaning, u8)>>,
) {
  var slate = Deal {}
  for meanings in lines {
    var line = "", deal = slate, terms = List<Text>(), has_later_day = false
    var doer: Side? = none
    for (meaning, joiner) in meanings {
      if pick(list_joiners, joiner) is ", " | "; " or meaning is :advance(_) { doer = none }
      (phrase, name, plain) = model(meaning, deal)
      next = if doer is some(side) { joined_to_deed(side, meaning, deal, plain) } else { plain }
      term = if meaning is :lift { "{doer else :buyer}'s lift" } else { name }
      if meaning is :fee(some(payer), _, _) { doer = payer }
      line += if line.is_empty() { phrase } else { pick(list_joiners, joiner) + phrase }
      is_undone = if meaning is :drop_goats {
        terms.has("goat sale") or terms.has("goat loan")
      } else if meaning is :drop_fee {
        terms.has("fee")
      } else {
        terms.has(term)
      }

      // A fee names no day, so "then" would put it on a later one.
      is_put_off = term == "fee" and has_later_day and pick(list_joiners, joiner) == " and then "
      if names_later_day(meaning) { has_later_day = true }
      if is_undone or is_put_off or next is none {
        expect written(line, slate) fails Muddle { .. }
        break
      }

      expect written(line, slate) == next
      terms.push(term)
      deal = written(line, slate)
    }

    slate = deal
  }
}

test "a day that's promised has to be given" {
  term = each(
    "lend 3 goats",
    "lend 3 goats for 9 days",
    "lend a goat",
    "pay $5",
    "I lend $5",
    "pay me $5",
  )
  dangling = each(
    "until",
    "until then",
    "till then",
    "through then",
    "until that day",
    "until the day",
    "until 30",
    "until Hodan",
    "until on day 30",
    "from day 5 to then",
    "from then",
    "by then",
    "on that day",
    "in a day",
    "for a day",
    "later",
  )
  expect written("sell a camel on day 30 and {term} {dangling}") fails Muddle { .. }
}

test "a loan's end can be worded in many ways" {
  (ending, last) = each(
    (each("until day 30", "till the day 30", "through to day 30"), 30),
    (each("until the rains", "through the season", "for the season", "from now on"), 90),
    ("until tomorrow", 1),
  )
  expect written("lend 3 goats {ending}").buyer.lot(:goat).loan == Loan { count: 3, last }
}

test "two things that run together are both written, or the line is turned away" {
  things = ["the camel", "Subax", "a goat", "3 goats", "$2", "$7 on day 9", "a lift"]
  glue = each("", "&", "to", "for", "for the", "as", "on", "by", "of", "also", ". Give", ". Pay")
  verb = each("give", "pay", "trade")
  for first in things {
    for second in things {
      if written_or_none("{verb} {first} {glue} {second}") is some(deal) {
        // Two names for one thing may be run together, as in "the camel Subax".
        is_one_thing = first is "a lift" | "Subax" and second == first
          or [first, second].sorted() == ["Subax", "the camel"]
        is_for_goats = glue.starts_with("for") and first.contains("goat") and second == "a lift"
        other = if is_for_goats { "Hodan gives a lift" } else { second }
        expect deal == written_or_none(if is_one_thing { first } else { "{first}, {other}" })
      }
    }
  }
}

test "a term has one first day and one last day" {
  starts = [("today", 0), ("tomorrow", 1), ("from day 10", 10), ("in 10 days", 10)]
  ends = [("until day 29", 29), ("to day 59", 59), ("for 30 days", 29), ("for the season", 90)]
  (first, first_day) = each(starts)
  (second, second_day) = each(starts)
  term = each("give 2 goats", "lend 2 goats", "pay $5")
  is_a_sum = first == "in 10 days" and second == "from day 10"  // That would be day 20.
  expect written_or_none("{term} {first} {second}")
    == if first_day == second_day and not is_a_sum {
      written_or_none("{term} {first}")
    } else {
      none
    }

  for (one, one_day) in ends {
    for (other, other_day) in ends {
      expect written_or_none("lend 2 goats {one} {other}")
        == if one_day == other_day { written_or_none("lend 2 goats {one}") } else { none }
    }
  }
}

test "a stretch of time isn't taken for a loan's first day" {
  line = each(
    "lend 4 goats 30 days",
    "lend 4 goats over the season",
    "lend a camel and 4 goats over 30 days",
    "give a 30-day loan of 4 goats",
  )
  expect written(line) fails Muddle { .. }
}

test "words that describe an animal aren't a second one" {
  expect written(
    "give {each("2 young goats", "2 good milking goats", "goats: 2", "2 of his goats")}"
  ) == written("give 2 goats")
  expect written("sell {each("1 young milk camel", "the milk camel Subax")}") == camel_sold
}

test "the loan of an animal can be paid for" {
  expect written("pay $50 for {each("a", "the")} loan of the camel")
    == Deal { paid_today: 50 }.with_loan(:seller, :milk_camel, Loan { count: 1 })
}

test "money isn't lent by a trader, nor because it follows a loan of animals" {
  expect written("Hodan lends $50") fails Muddle { .. }
  expect written("lend 2 goats and $50") fails Muddle { .. }
  expect written("lend 2 goats{each(", $50", " and pay $50", " and a payment of $50")}")
    == Deal { paid_today: 50 }.with_loan(:buyer, :goat, Loan { count: 2 })
}

test "a lift that names no driver is given by whoever has the lorry" {
  var tale = tales.all[1]
  expect written("lift", tale: tale) == Deal { buyer: Pledge { gives_lift: true } }
  swap(edit tale.means.seller, edit tale.means.buyer)
  expect written("lift", tale: tale) == Deal { seller: Pledge { gives_lift: true } }
}

const sentences: List<Text> = [
  "drop the camel",
  "drop the goats",
  "drop the payment",
  "drop the guarantee",
  "drop my loan",
  "drop the vouching",
  "remove the lift",
  "sell the camel",
  "give 2 goats",
  "lend 2 goats",
  "Warsame loans 3 goats",
  "pay $300",
  "pay 500",
  "the buyer pays $300 on day 40",
  "I lend $100",
  "advance $300",
  "I guarantee it",
  "guarantee the payment",
  "the payment is guaranteed",
  "vouch",
  "Hodan vouches for the camel",
  "give a lift",
  "Warsame drives",
  "drop my fee",
  "pay me $30",
  "Hodan pays me 30",
  "my fee is $20",
]

test "two sentences that run together do what both say, or the line is turned away" {
  slate = slate_without(each<List<Thing>>([], [:guarantee, :vouching, :lift, :advance]))
  gap = each(". ", " ")
  for first in sentences {
    for second in sentences {
      deal = written_or_none("{first}{gap}{second}", slate)
      expect deal is none or deal == written_or_none(second, written(first, slate))
    }
  }
}

test "a verb that only describes a thing isn't a second sentence" {
  (line, plain) = each(
    ("drop the goats Warsame lends", "drop the goats"),
    ("drop the camel that Hodan will sell to Warsame", "drop the camel"),
    ("drop vouch", "drop the vouching"),
    ("I guarantee Warsame will pay", "guarantee"),
    ("I guarantee that the buyer pays $300", "guarantee"),
    ("give 3 goats on loan to Hodan", "lend 3 goats"),
    ("give a $50 loan today", "I lend $50"),
  )
  slate = slate_without([:guarantee])
  expect written(line, slate) == written(plain, slate)
}

test "an animal is lent only if that's said of it, and sold only if it isn't" {
  lead = each("", "lend a camel and", "give a camel on loan and", "sell a camel and")
  verb = each("", "give", "pay", "lend", "Hodan gets")
  manner = each("", "on loan", "as loans", "to borrow", "for good")
  is_lent = verb == "lend"
    or manner is "on loan" | "as loans" | "to borrow"
    or (lead, verb, manner) == ("lend a camel and", "", "")
  deal = written_or_none("{lead} {verb} 4 goats {manner}")
  if deal is some(kept) {
    expect kept.buyer.lot(:goat).loan.count == if is_lent { 4 } else { 0 }
    expect kept.buyer.lot(:goat).sale.count == if is_lent { 0 } else { 4 }
  }

  // Only a part that's of two minds may be turned away, and one that contradicts itself must be.
  if verb == "lend" and manner == "for good" {
    expect deal is none
  } else if manner != "to borrow" and not (verb == "pay" and is_lent) {
    expect deal is not none
  }
}

test "a payment never becomes the broker's loan, however it's worded" {
  lead = each("", "give", "Hodan gets", "drop the goats, give", "lend 0 goats and")
  payment = each("$200", "$200 in advance", "200 dollars in advance", "an advance payment of $200")
  may_be_lent = lead.starts_with("lend") and not payment.contains("payment")
  expect written_or_none("{lead} {payment}")
    == if may_be_lent { none } else { Deal { paid_today: 200 } }
}

test "milk isn't an animal" {
  lead = each("give", "lend", "give the", "pay $5 and", "give 2 goats and their", "drop the")
  expect written("{lead} milk {each("", "today", "to Hodan", "until day 59")}") fails Muddle { .. }
  expect written("sell {each("a", "1")} milk") == camel_sold
}

test "a part that's dated by the one before gets that day, or the line is turned away" {
  (anchor, day) = (each("sell a camel on day N", "lend a camel until day N"), each(0, 1, 20, 60))
  (wording, gap) = each(
    ("and TERM then", 0),
    ("then TERM", 0),
    (", and then, TERM", 0),
    (", vouch and then TERM", 0),
    ("and TERM 1 day later", 1),
    ("and 20 days later TERM", 20),
  )
  (term, lead) = each(("pay $5", "on"), ("give 2 goats", "on"), ("lend 2 goats", "from"))
  (opening, slate) = (anchor.replace("N", "{day}"), camel_sold)
  deal = written_or_none("{opening} {wording.replace("TERM", term)}", slate)
  vouching = if wording.contains("vouch") { "vouch," } else { "" }
  meant = written("{opening}, {vouching} {term} {lead} day {day + gap}", slate)
  expect deal == meant or deal is none and day > 0
}

test "a loan's end that's counted from its start gets that day, or the line is turned away" {
  (first, days) = (each(1, 10, 30), each(1, 10, 30))
  line = each(
    "from day {first} until {days} days later",
    "until {days} days later from day {first}",
    "from day {first} to {days} days from day {first}",
  )
  deal = written_or_none("lend 2 goats {line}")
  expect deal is none or deal == written("lend 2 goats from day {first} until day {first + days}")
}

test "a loan that's for a day isn't taken to run up to that day" {
  expect written("lend 2 goats for {each("now", "tomorrow", "day 20")}") fails Muddle { .. }
  expect written("lend 2 goats for today").buyer.lot(:goat).loan == Loan { count: 2, last: 0 }
}

test "the broker's loan isn't one side of a trade" {
  slate = slate_without([])
  for thing in ["the camel", "Subax", "a goat", "$50"] {
    expect written("{each("I lend $100", "advance 100")} for {thing}", slate) fails Muddle { .. }
  }
}

test "a lift is written only if the slate can hold all that's said of it" {
  (driver, is_trader) =
    each(("", true), ("Amina will", true), ("I", false), ("the broker will", false))
  (deed, is_a_lift) = each(
    (each("give a lift", "give 1 lift", "give a lorry ride", "lend the lorry", "drive"), true),
    (each("give 0 lift", "give 2 lift", "sell the lorry", "trade the lorry"), false),
  )
  (when, is_at_once) = each(
    (each("", "today", "tomorrow", "on day 1"), true),
    (each("on day 2", "at the rains", "later", "until day 5", "for 13 days"), false),
  )
  deal = written("{driver} {deed} {when}", tale: tales.all[1]) catch _ { Deal {} }
  expect deal == Deal { buyer: Pledge { gives_lift: is_trader and is_a_lift and is_at_once } }
}

test "punctuation is passed over, but a sign that means something turns the line away" {
  line = each("pay 50_", "pay _ 50", "give _2 goats", "drop the goats _ vouching")
  for mark in `!"'():?[]`.chars {
    expect written(line.replace("_", "{mark}")) == written(line.replace("_", " "))
  }

  for sign in "%&+/<=>£€×½".chars {
    expect written(line.replace("_", "{sign}")) fails Muddle { .. }
  }

  expect written("pay {each("-50", "-$50", "$-50")}") fails Muddle { .. }
}

test "a verb can come after its thing" {
  expect written("4 goats to lend, $300 to pay Hodan") == written("lend 4 goats, pay $300")
}

test "a loan doesn't cover what's set apart from it" {
  (line, plain) = each(
    ("I lend $100, 2 goats", "I lend $100, give 2 goats"),
    ("I lend $100 and 2 goats for good", "I lend $100, give 2 goats"),
    ("give a $100 loan and 2 goats", "I lend $100, give 2 goats"),
    ("lend a camel for $5 and 2 goats", "lend a camel, pay $5, give 2 goats"),
    ("lend a camel and a fee of $5", "lend a camel, pay me $5"),
    ("lend a camel, $5, 2 goats", "lend a camel, pay $5, give 2 goats"),
    ("drop the loan of goats and the $5", "drop the goats"),
  )
  expect written(line) == written(plain)
}
