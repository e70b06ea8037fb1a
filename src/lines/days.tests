// The days that a term begins and ends on.
import /src/deal { Loan, last_day }
import /src/reading/muddle { Muddle }
import ./broker { expect_turned_away, new_game, reply_to, slate_after }
import ./written { camel_sold, written, written_or_none }

test "a day belongs only to the term that it stands beside" {
  expect slate_after(["lend a camel and 2 goats until day 30"]) == [
    "Hodan lends 1 milk camel from today until the rains.",
    "Warsame lends 2 goats from today through day 30.",
  ]
}

test "a term has one first day and one last day" {
  starts = [("today", 0), ("tomorrow", 1), ("from day 10", 10), ("in 10 days", 10)]
  ends = [("until day 29", 29), ("to day 59", 59), ("for 30 days", 29), ("for the season", 90)]
  (first, first_day) = each(starts)
  (second, second_day) = each(starts)
  term = each("give 2 goats", "lend 2 goats", "pay $5")
  is_a_sum = first == "in 10 days" and second == "from day 10"  // That would be day 20.
  expect written_or_none("{term} {first} {second}")
    == if first_day == second_day and not is_a_sum {
      written_or_none("{term} {first}")
    } else {
      none
    }

  for (one, one_day) in ends {
    for (other, other_day) in ends {
      expect written_or_none("lend 2 goats {one} {other}")
        == if one_day == other_day { written_or_none("lend 2 goats {one}") } else { none }
    }
  }
}

test "a day that's promised has to be given" {
  term = each(
    "lend 3 goats",
    "lend 3 goats for 9 days",
    "lend a goat",
    "pay $5",
    "I lend $5",
    "pay me $5",
  )
  dangling = each(
    "until",
    "until then",
    "till then",
    "through then",
    "until that day",
    "until the day",
    "until 30",
    "until Hodan",
    "until on day 30",
    "from day 5 to then",
    "from then",
    "by then",
    "on that day",
    "in a day",
    "for a day",
    "later",
  )
  expect written("sell a camel on day 30 and {term} {dangling}") fails Muddle { .. }
}

test "a loan's end can be worded in many ways" {
  (ending, last) = each(
    (each("until day 30", "till the day 30", "through to day 30"), 30),
    (each("until the rains", "through the season", "for the season", "from now on"), 90),
    ("until tomorrow", 1),
  )
  expect written("lend 3 goats {ending}").buyer.lot(:goat).loan == Loan { count: 3, last }
}

test "a loan's length counts from its first day" {
  var game = new_game()
  expect reply_to(edit game, ["lend 4 goats for 30 days from day 10"])
    == "Your slate says: - Warsame lends 4 goats from day 10 through day 39."
  read_back = "Your slate says: - Warsame lends 4 goats from day 20 through day 29."
  expect reply_to(edit game, ["lend 4 goats for 10 days from day 20"]) == read_back
  expect reply_to(edit game, ["lend 4 goats for 30 days from day 70"])
    == "The season runs from today, day 0, to day 90. You leave the slate as it was."
  expect reply_to(edit game, ["slate"]) == read_back
}

test "a loan covers as many days as it was given, in any order, or runs past the season" {
  order = each(
    "lend 4 goats START LENGTH",
    "lend 4 goats LENGTH START",
    "lend LENGTH START 4 goats",
    "START lend 4 goats LENGTH",
    "LENGTH lend 4 goats START",
  )
  (start, lead) = (each("from day N", "in N days"), each("for", "for the"))
  for first in 0..=last_day {
    for days in [1, 2, 30, 90 - first, 91 - first, 92 - first].filter(days => days > 0) {
      line = order
        .replace("LENGTH", "{lead} {days} days")
        .replace("START", start.replace("N", "{first}"))
      if first + days > 91 {
        expect written(line) fails Muddle { .. }
      } else {
        loan = written(line).buyer.lot(:goat).loan
        expect (loan.count, loan.first, loan.last - loan.first + 1) == (4, first, days)
      }
    }
  }
}

test "a stretch of time isn't taken for a loan's first day" {
  line = each(
    "lend 4 goats 30 days",
    "lend 4 goats over the season",
    "lend a camel and 4 goats over 30 days",
    "give a 30-day loan of 4 goats",
  )
  expect written(line) fails Muddle { .. }
}

test "a loan for now doesn't end tonight" { expect_turned_away(["lend 4 goats for now"]) }

test "a loan that's for a day isn't taken to run up to that day" {
  expect written("lend 2 goats for {each("now", "tomorrow", "day 20")}") fails Muddle { .. }
  expect written("lend 2 goats for today").buyer.lot(:goat).loan == Loan { count: 2, last: 0 }
}

test "a day that's counted from another isn't counted from today" {
  line = each(
    "sell the camel on day 20 and pay $550 then",
    "lend 4 goats until day 29, then sell the camel",
    "sell the camel on day 20 and pay $300 25 days later",
    "lend 4 goats from day 10 until 20 days later",
    "pay $300 20 days from day 20",
  )
  expect_turned_away([line])
}

test "a part that's dated by the one before gets that day, or the line is turned away" {
  (anchor, day) = (each("sell a camel on day N", "lend a camel until day N"), each(0, 1, 20, 60))
  (wording, gap) = each(
    ("and TERM then", 0),
    ("then TERM", 0),
    (", and then, TERM", 0),
    (", vouch and then TERM", 0),
    ("and TERM 1 day later", 1),
    ("and 20 days later TERM", 20),
  )
  (term, lead) = each(("pay $5", "on"), ("give 2 goats", "on"), ("lend 2 goats", "from"))
  (opening, slate) = (anchor.replace("N", "{day}"), camel_sold)
  deal = written_or_none("{opening} {wording.replace("TERM", term)}", slate)
  vouching = if wording.contains("vouch") { "vouch," } else { "" }
  meant = written("{opening}, {vouching} {term} {lead} day {day + gap}", slate)
  expect deal == meant or deal is none and day > 0
}

test "a loan's end that's counted from its start gets that day, or the line is turned away" {
  (first, days) = (each(1, 10, 30), each(1, 10, 30))
  line = each(
    "from day {first} until {days} days later",
    "until {days} days later from day {first}",
    "from day {first} to {days} days from day {first}",
  )
  deal = written_or_none("lend 2 goats {line}")
  expect deal is none or deal == written("lend 2 goats from day {first} until day {first + days}")
}
