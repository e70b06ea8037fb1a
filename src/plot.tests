import ./tales

fn plot_of(index: Int) -> Plot {
  tale = tales.all[index]
  Plot {
    facts: tale.facts(),
    seller_terms: tale.seller.stated_terms,
    buyer_terms: tale.buyer.stated_terms,
    solution: tale.solution,
  }
}

test "each tale passes the check, and may be followed by at least its own seasons" {
  index = each(0..tales.all.size)
  expect plot_of(index).is_fair()
  expect tales.all[index].fortunes.all(fortune => plot_of(index).fortunes().has(fortune))
}

test "a season in which the solution would hurt can't follow" {
  expect plot_of(0).fortunes() == [:kind, :dry, :late_money]
}

type Flaw = overdrawn | unsuitable | insincere | generous | content | plain_sale | rich_buyer

test "a plot with any one flaw fails the check" {
  var plot = plot_of(0)
  match each(Flaw.all) {
    :overdrawn => plot.solution.advance = 301
    :unsuitable => plot.solution.paid_today = 500
    :insincere => plot.seller_terms.seller.lots[0].sale.day = 59
    :generous => plot.seller_terms.paid_today = 950
    :content => _ = plot.facts.seller_needs.remove(1)
    // Hodan could keep the camel for the twins, and still hand her over for the wedding.
    :plain_sale => plot.facts.seller_needs[0].last = 19
    // Guled could buy the goats as well as the camel.
    :rich_buyer => {
      plot = plot_of(2)
      plot.facts.means.savings = 600
    }
  }

  expect not plot.is_fair()
}
