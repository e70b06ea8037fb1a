// Reads a deal back to the player, and says why one can't be written.
import ./deal { Animal, Day, Deal, Side, last_day }
import ./means { Overreach, promised }
import ./page { Page }
import ./tale { Tale }
import ./wording { animals, dollars, on_day, period }

fn pledge_terms(tale: Tale, deal: Deal, side: Side) -> List<Text> {
  (giver, taker) = (tale.trader(side).name, tale.trader(side.other()).name)
  pledge = deal.pledge(side)
  var terms = List<Text>()
  for animal in Animal.all {
    (sale, loan) = (pledge.lot(animal).sale, pledge.lot(animal).loan)
    if sale.count > 0 {
      terms.push("{giver} gives {animals(sale.count, animal)} {on_day(sale.day)}, for good.")
    }

    if loan.count > 0 {
      terms.push("{giver} lends {animals(loan.count, animal)} {period(loan.first, loan.last)}.")
    }
  }

  if pledge.vouches {
    terms.push("{giver} vouches for what's sold, and will replace an animal that sickens.")
  }

  if pledge.gives_lift {
    terms.push("{giver} drives {taker} and the loads home by lorry.")
  }

  terms
}

// Returns a sentence for each promise in the deal.
fn terms_of(tale: Tale, deal: Deal) -> List<Text> {
  buyer = tale.buyer.name
  var terms = pledge_terms(tale, deal, :seller) + pledge_terms(tale, deal, :buyer)
  if deal.paid_today > 0 { terms.push("{buyer} pays {dollars(deal.paid_today)} today.") }
  if deal.paid_later > 0 {
    terms.push("{buyer} pays {dollars(deal.paid_later)} {on_day(deal.due)}.")
  }

  if deal.is_guaranteed {
    terms.push("You guarantee that payment from your own purse.")
  }

  if deal.advance > 0 {
    terms.push("You lend {buyer} {dollars(deal.advance)} until day {last_day}.")
  }

  if deal.fee.amount > 0 {
    payer = tale.trader(deal.fee.payer).name
    terms.push("{payer} pays you a fee of {dollars(deal.fee.amount)} today.")
  }

  terms
}

pub fn show(tale: Tale, deal: Deal, edit page: Page) {
  terms = terms_of(tale, deal)
  page.tell(if terms.is_empty() { "Your slate is blank." } else { "Your slate says:" })
  for term in terms { page.item(term) }
}

// Returns a line that the player could type to write this deal on a blank slate.
pub fn as_typed(tale: Tale, deal: Deal) -> Text {
  var terms = List<Text>()
  for side in Side.all {
    (giver, pledge) = (tale.trader(side).name, deal.pledge(side))
    for animal in Animal.all {
      (sale, loan) = (pledge.lot(animal).sale, pledge.lot(animal).loan)
      if sale.count > 0 {
        terms.push("{giver} gives {animals(sale.count, animal)} {on_day(sale.day)}")
      }

      if loan.count > 0 {
        terms.push("{giver} lends {animals(loan.count, animal)} {period(loan.first, loan.last)}")
      }
    }

    if pledge.vouches { terms.push("{giver} vouches") }
    if pledge.gives_lift { terms.push("{giver} gives a lift") }
  }

  for (sum, day) in [(deal.paid_today, Day(0)), (deal.paid_later, deal.due)] {
    if sum > 0 {
      terms.push("{tale.buyer.name} pays {dollars(sum)} {on_day(day)}")
    }
  }

  if deal.is_guaranteed { terms.push("I guarantee the payment") }
  if deal.advance > 0 { terms.push("I lend {dollars(deal.advance)}") }
  if deal.fee.amount > 0 {
    terms.push("{tale.trader(deal.fee.payer).name} pays me {dollars(deal.fee.amount)}")
  }

  terms.join(", ")
}

pub fn excuse(tale: Tale, deal: Deal, overreach: Overreach) -> Text {
  means = tale.means
  match overreach {
    :animals(side, animal) => {
      pledge = deal.pledge(side)
      has_spare = pledge.vouches and pledge.lot(animal).sale.count > 0
      counting = if has_spare { ", counting the replacement that vouching takes" } else { "" }
      "{tale.trader(side).name} has {animals(means.stock(side).count(animal), animal)}, and that "
        + "would promise {promised(pledge, animal)} in all{counting}."
    }
    :lorry(side) => "{tale.trader(side).name} has no lorry."
    :money(day) => {
      repaying = if day == last_day and deal.advance > 0 { ", after repaying you" } else { "" }
      "{tale.buyer.name} has {wording.buyer_money(means)}, and would be "
        + "{dollars(-means.buyer_balance(deal, day))} short {on_day(day)}{repaying}."
    }
    :sellers_fee => "{tale.seller.name} can pay your fee only out of today's payment, and would be "
      + "{dollars(deal.fee.amount - deal.paid_today)} short."
    :purse => "Your purse holds {dollars(means.purse)}, to cover all that you lend and guarantee."
  }
}

pub fn show_prices(tale: Tale, edit page: Page) {
  page.tell("What every broker knows:")
  page.item(
    "A milk camel is worth {dollars(Animal.milk_camel.worth)}, and gives {Animal.milk_camel.litres} litres a day."
  )
  page.item(
    "A young camel is worth {dollars(Animal.young_camel.worth)}. She's a she-camel, but has no milk yet."
  )
  page.item(
    "A pack camel is worth {dollars(Animal.pack_camel.worth)}, and carries one load. A lorry takes three."
  )
  page.item(
    "A goat is worth {dollars(Animal.goat.worth)}, and gives {Animal.goat.litres} litre a day."
  )
  page.item("Loans, lifts and guarantees are favours, and have no price.")
  page.item("Today is day 0, and the rains come on day {last_day}.")
  page.item("You have {dollars(tale.means.purse)} of your own, to lend or to stand guarantee with.")
}
