// Makes what follows "for" go the other way, as the money does in "sell the camel for $500".
import /src/deal { Side }
import /src/tale { Tale }
import ./clause { Clause }
import ./giver { given_by, given_to }
import ./muddle { Muddle }
import ./part { Part }
import ./vocabulary { is_exchanging, is_receiving }

// Follows the things that have been listed since the last verb or "for".
pub type Trade {
  is_exchange: Bool = false,  // The verb is "sell", "buy" or "trade".
  is_taken: Bool = false,     // The verb is one such as "buy", whose subject then gives the price.
  receivers: List<Side> = [],
  next_payer: Side? = none,     // Who would give a price for these things.
  is_open_ended: Bool = false,  // What's listed after that price may not be part of it.
  payer: Side? = none,          // Who gives them, if they're a price themselves.
}

pub fn Trade.new() -> Trade { Trade {} }

// Returns the clause with the giver that its place in a price implies. Fails if it names another.
pub fn Trade.assign(edit self, tale: Tale, take clause: Clause, part: Part) -> Clause {
  if part.link == :in_return { return @begin_price(tale, clause) }
  if part.has_verb {
    self = Trade {
      is_exchange: part.words.any(word => is_exchanging(word)),
      is_taken: part.words.any(word => is_receiving(word)),
    }
  }

  payer = @payer else return clause
  is_apart = clause.is_fee or clause.is_by_broker or clause.is_guarantee()
  if is_apart or part.link == :comma and not clause.is_listed_by_comma() { return clause }
  @paid_by(tale, clause, payer)
}

fn Trade.begin_price(edit self, tale: Tale, take clause: Clause) -> Clause {
  payer = @next_payer else {
    self = Trade {}
    return clause
  }

  if @is_exchange and @receivers.has(payer.other()) {
    fail Muddle("Who is selling? Put what the other trader gives after \"for\".")
  }

  self = Trade { is_taken: @is_taken, payer: if @is_open_ended { none } else { payer } }
  @paid_by(tale, clause, payer)
}

// Unless the payer is the one who is spoken of, a loan or a guarantee may come from the broker.
fn Trade.paid_by(self, tale: Tale, take clause: Clause, payer: Side) -> Clause {
  if @is_taken { given_by(tale, clause, payer) } else { given_to(tale, clause, payer.other()) }
}

// Takes note of a clause that's been written, and of who gets what it promises.
pub fn Trade.note(edit self, clause: Clause, receiver: Side) {
  @receivers.push(receiver)

  // In "sell the camel and give a lift for $550", the price needn't be for the buyer's lift.
  is_sold = clause.names_animal() and clause.verb != :lend
  is_loose = receiver == :seller and clause.giver is none and not (is_sold or clause.is_guarantee())
  @next_payer = if is_loose { none } else { receiver }

  // The buyer may be adding to what they give, as in "pay $300 for the camel and $200 on day 40".
  @is_open_ended =
    receiver == :seller and not @is_exchange and (clause.giver is none or clause.is_sum())
}
