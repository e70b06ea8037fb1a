import ../tales/wedding
import ../words as typed

fn clause_of(line: Str) -> Clause { Clause.read(wedding.story, typed.split(line)) }

test "a clause's details can come in any order" {
  line = each(
    "Warsame lends 2 goats from day 5 until day 30",
    "lend Hodan two goats from day 5 to day 30",
    "Hodan borrows 2 goats in 5 days for 26 days",
    "until day 30 lend 2 of Warsame's goats to Hodan from day 5",
  )
  expect clause_of(line) == Clause {
    verb: :lend,
    giver: :buyer,
    number: 2,
    animal: :goat,
    is_plural: true,
    day: 5,
    until: 30,
  }
}

test "an animal can be called by its name" { expect clause_of("sell Subax").animal == :milk_camel }

test "a payment that's guaranteed isn't a new payment" {
  expect clause_of(each("guarantee the payment", "payment is guaranteed")).verb == :guarantee
}

test "what can't be understood is refused, and not guessed at" {
  line = each(
    "sell 3 sheep",
    "pay 2.5",
    "pay 300 40",
    "pay 300 on day 91",
    "pay 300 on day -1",
    "lend a goat for 0 days",
    "lend a goat from day 80 for 9223372036854775807 days",
  )
  expect clause_of(line) fails Muddle { .. }
}
