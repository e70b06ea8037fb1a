// Why a line of terms is turned away, and the reasons that are given in more than one place.

// What to tell a player whose terms can't be understood.
pub data Muddle { message: Text }

pub fn Muddle.new(take message: Text) -> Muddle { Muddle { message } }

pub fn run_on() -> Muddle {
  Muddle("Put a comma between terms, and write a date as in \"on day 30\".")
}

pub fn mixed_terms() -> Muddle {
  Muddle("Give animals and money separately, as in \"sell 1 camel on day 9, pay $500\".")
}

pub fn not_a_fee() -> Muddle {
  Muddle("A fee is a sum that one trader pays you, as in \"pay me $20\".")
}

pub fn unjoined_drops() -> Muddle { Muddle("Join the things to drop with \"and\".") }

pub fn which_day() -> Muddle {
  Muddle("Which day is that? Count it from today, as in \"on day 30\".")
}
