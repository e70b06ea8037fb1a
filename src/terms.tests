// Tests of whole deals, and a model of whole lines. Each kind of term has its own tests in lines/.
import ./deal { Animal, Day, Pledge }
import ./lines/written { camel_sold, list_joiners, pick, written }

test "one deal can be worded in many ways" {
  line = each(
    "sell a milk camel for $600 and 5 goats",
    "Warsame buys Subax for 600 dollars plus five goats",
    "Hodan gives Warsame the camel; Warsame pays Hodan 600 today, Warsame gives 5 goats to Hodan.",
    "5 goats and $600 for a camel",
  )
  expect written(line)
    == Deal { ..camel_sold, paid_today: 600 }.with_sale(:buyer, :goat, Sale { count: 5 })
}

test "timing, loans and guarantees" {
  deal = written(
    "sell the camel on day 20, lend 4 goats for 60 days, pay 500 now and 300 on day 40, "
      + "I guarantee it, I lend Warsame $100, Hodan vouches for a camel, give Hodan a lift"
  )
  expected = Deal {
    seller: Pledge { vouches: true },
    buyer: Pledge { gives_lift: true },
    paid_today: 500,
    paid_later: 300,
    due: 40,
    is_guaranteed: true,
    advance: 100,
  }

  expect deal
    == expected.with_sale(:seller, :milk_camel, Sale { count: 1, day: 20 })
      .with_loan(:buyer, :goat, Loan { count: 4, last: 59 })
}

test "a term replaces the earlier one on the same thing, and leaves the rest" {
  expect written("pay 500", written("sell the camel for 900"))
    == Deal { ..camel_sold, paid_today: 500 }
}

test "terms that a deal can't hold are refused, and not bent to fit" {
  line = each(
    "give goats",
    "give -1 goats",
    "pay -5",
    "pay 10000001",
    "pay 300 later",
    "pay 100 on day 5 and 100 on day 6",
    "Hodan pays 50",
    "sell a camel until day 9",
    "sell a pack camel",
    "sell camel $900",
    "lend a goat from day 9 until day 8",
    "I give a goat",
    "I lend Hodan 50",
    "Warsame lends 50",
    "I lend 50 on day 5",
    "guarantee",
    "pay 300 on day 9, guarantee 100",
    "pay 300 on day 9, Warsame guarantees the payment",
    "vouch",
    "drop",
  )
  expect written(line) fails Muddle { .. }
}

type Few = Int where 1 <= it <= 9

// Something that a player means to say, in tale 1.
type Meaning =
  | sell(is_camel: Bool, Few, Day)
  | lend(is_camel: Bool, Few, Day, Day)
  | pay(Few, Day)
  | advance(Few)
  | fee(Side?, Few, is_stated: Bool)
  | drop_fee
  | lift
  | drop_goats

fn animal_of(is_camel: Bool) -> (Side, Animal) {
  if is_camel { (:seller, :milk_camel) } else { (:buyer, :goat) }
}

// Returns the words for a meaning, the name of the term that it sets, and the deal that it leaves.
fn model(meaning: Meaning, deal: Deal) -> (Text, Text, Deal) {
  match meaning {
    :sell(is_camel, count, day) => {
      (side, animal) = animal_of(is_camel)
      sold = deal.with_sale(side, animal, Sale { count, day })
      ("give {count} {animal.noun}s on day {day}", "{animal} sale", sold)
    }
    :lend(is_camel, count, a, b) => {
      (side, animal) = animal_of(is_camel)
      (first, last) = (min(a, b), max(a, b))
      lent = deal.with_loan(side, animal, Loan { count, first, last })
      ("lend {count} {animal.noun}s from day {first} until day {last}", "{animal} loan", lent)
    }
    :pay(amount, 0) => ("pay ${amount} today", "today", Deal { ..deal, paid_today: amount })
    :pay(amount, due) =>
      ("pay ${amount} on day {due}", "later", Deal { ..deal, paid_later: amount, due })
    :advance(amount) => ("I lend ${amount}", "advance", Deal { ..deal, advance: amount })
    :fee(payer, amount, is_stated) => {
      opening = match payer {
        some(side) => "the {side} pays me"
        none => if is_stated { "my fee is" } else { "pay me" }
      }

      ("{opening} ${amount}", "fee", Deal { ..deal, fee: Fee { amount, payer: payer else :buyer } })
    }
    :drop_fee => ("drop my fee", "", Deal { ..deal, fee: Fee {} })
    :lift =>
      ("give a lift", "lift", Deal { ..deal, buyer: Pledge { ..deal.buyer, gives_lift: true } })
    :drop_goats => {
      cleared = deal.with_sale(:buyer, :goat, Sale {}).with_loan(:buyer, :goat, Loan {})
      ("drop the goats", "", cleared)
    }
  }
}

// Returns the deal when a meaning is joined to something that `doer` does, or none if they can't do
// it. `plain` is the deal that it leaves by itself.
fn joined_to_deed(doer: Side, meaning: Meaning, before: Deal, take plain: Deal) -> Deal? {
  match meaning {
    :sell(is_camel, _, _) | :lend(is_camel, _, _, _) if animal_of(is_camel).0 != doer => return none
    :pay(_, _) if doer == :seller => return none
    :fee(none, _, false) => plain.fee.payer = doer
    :lift => {
      plain = before
      plain.pledge(doer).gives_lift = true
    }
    else => {}
  }

  plain
}

fn names_later_day(meaning: Meaning) -> Bool {
  match meaning {
    :sell(_, _, day) | :pay(_, day) => day > 0
    :lend(_, _, a, b) => max(a, b) > 0
    else => false
  }
}

test "every part of a line reaches the slate, unless a later part would undo it" (
  lines: List<List<(Meaning, u8)>>,
) {
  var slate = Deal {}
  for meanings in lines {
    var line = "", deal = slate, terms = List<Text>(), has_later_day = false
    var doer: Side? = none
    for (meaning, joiner) in meanings {
      if pick(list_joiners, joiner) is ", " | "; " or meaning is :advance(_) { doer = none }
      (phrase, name, plain) = model(meaning, deal)
      next = if doer is some(side) { joined_to_deed(side, meaning, deal, plain) } else { plain }
      term = if meaning is :lift { "{doer else :buyer}'s lift" } else { name }
      if meaning is :fee(some(payer), _, _) { doer = payer }
      line += if line.is_empty() { phrase } else { pick(list_joiners, joiner) + phrase }
      is_undone = if meaning is :drop_goats {
        terms.has("goat sale") or terms.has("goat loan")
      } else if meaning is :drop_fee {
        terms.has("fee")
      } else {
        terms.has(term)
      }

      // A fee names no day, so "then" would put it on a later one.
      is_put_off = term == "fee" and has_later_day and pick(list_joiners, joiner) == " and then "
      if names_later_day(meaning) { has_later_day = true }
      if is_undone or is_put_off or next is none {
        expect written(line, slate) fails Muddle { .. }
        break
      }

      expect written(line, slate) == next
      terms.push(term)
      deal = written(line, slate)
    }

    slate = deal
  }
}
