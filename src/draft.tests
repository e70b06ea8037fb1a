// There are only 999 plots, so each test tries them all.
import ./fortune { Fortune }

fn every_plot() -> List<Plot> { List.filled_by(morning_count, index => plot_of(index + 1)) }

test "each trader has a limit on loss, and one to three other needs of different kinds" {
  for plot in every_plot() {
    for needs in [plot.facts.seller_needs, plot.facts.buyer_needs] {
      expect needs.count(need => need.count == :gain and -100 <= need.at_least <= 0) == 1
      expect 2 <= needs.size <= 4
      for need in needs {
        expect needs.count(other => other.count == need.count) == 1
        expect need.first <= need.last and (need.count == :gain or need.at_least > 0)
      }
    }
  }
}

test "no two mornings have the same needs and belongings" {
  var seen = Set<Text>()
  for plot in every_plot() {
    (facts, means) = (plot.facts, plot.facts.means)
    needs = Side.all.map(side => facts.needs(side).map(need => "{need}").sorted())
    seen.add("{needs} {means.seller} {means.buyer} {means.cash} {means.savings}")
  }

  expect seen.size == 999
}

test "animals, lorries, money, days and the purse all vary" {
  all_means = every_plot().map(plot => plot.facts.means)
  for side in Side.all {
    expect Set.of(all_means.map(means => means.stock(side).has_lorry)).size == 2
    for animal in Animal.all {
      expect Set.of(all_means.map(means => means.stock(side).count(animal))).size >= 3
    }
  }

  for figure in 0..4 {
    figures =
      all_means.map(means => [means.cash, means.savings, means.savings_day, means.purse][figure])
    expect Set.of(figures).size >= 30 and figures.all(value => value > 0)
  }
}

test "the seller asks for more than the buyer offers, and the buyer has what they offer" {
  for plot in every_plot() {
    expect plot.seller_terms.paid_by(0) > plot.buyer_terms.paid_by(90)
    expect plot.buyer_terms.paid_today > 0
    expect plot.facts.means.overreach(plot.buyer_terms) is none | some(:animals(:seller, _))
  }
}

test "nobody asks for more animals than the other has" {
  for plot in every_plot() {
    for terms in [plot.seller_terms, plot.buyer_terms] {
      for side in Side.all {
        stock = plot.facts.means.stock(side)
        expect Animal.all.all(kind => terms.pledge(side).lot(kind).sale.count <= stock.count(kind))
      }
    }
  }
}

test "a lift can never do a whole season's carrying" {
  for plot in every_plot() {
    for side in Side.all {
      has_work = plot.facts.needs(side).any(need => need.count == :loads and need.last > 30)
      expect not (has_work and plot.facts.means.stock(side.other()).has_lorry)
    }
  }
}

test "the cough follows just where there's a camel to vouch with, and other seasons anywhere" {
  for plot in every_plot() {
    expect plot.fortunes()
      == Fortune.all.filter(fortune => fortune != :cough or plot.solution.seller.vouches)
  }
}

test "a morning's solution suits both traders in at most 50 others" {
  plots = every_plot()
  for plot in plots {
    closed = plots.count(other => {
      other.facts.means.overreach(plot.solution) is none
        and Side.all.all(side => other.facts.suits(side, plot.solution))
    })

    expect 1 <= closed <= 51
  }
}
