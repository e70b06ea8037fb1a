// Turns a number into a tale, by giving its plot to two traders, and a story to each of their
// needs.
import random
import ./deal { Animal, Deal, Pledge, Side }
import ./draft { MorningNumber, plot_of }
import ./means { Stock }
import ./mornings/animal_stories
import ./mornings/money_stories
import ./mornings/people
import ./mornings/person { Person }
import ./mornings/scenes
import ./mornings/story { Story }
import ./needs { Need, shortfall }
import ./plot { Plot }
import ./tale { Concern, Tale, Topic, Trader }
import ./wording { animals, dollars, listed, on_day }

const stories = animal_stories.all + money_stories.all

// Who plays one side, and the story of each of their needs.
data Role { person: Person, stories: List<Story>, private: Size }

// Rule 14: this reaches no port and is given no seed, so the number alone decides.
pub fn tale_of(number: MorningNumber) -> Tale uses nothing {
  plot = plot_of(number)
  var rng = random.new(-number)  // The plot has used the number itself.
  var cast = people.all, untold = List.filled_by(stories.size, index => index)
  rng.shuffle(edit cast)
  rng.shuffle(edit untold)
  seller = role(cast[0], plot.facts.seller_needs, edit untold, edit rng)
  buyer = role(cast[1], plot.facts.buyer_needs, edit untold, edit rng)
  (title, opening) = scenes.all[rng.below(scenes.all.size)]
  Tale {
    title: "Morning {number}: {title}",
    opening,
    advice: advice(plot, seller.person.name, buyer.person.name),
    means: plot.facts.means,
    fortunes: plot.fortunes(),
    seller: trader(plot, :seller, seller, buyer),
    buyer: trader(plot, :buyer, buyer, seller),
    solution: plot.solution,
    shows_solution: true,
  }
}

// `untold` has the positions of the stories that are left, in the order that they were drawn.
fn role(take person: Person, needs: [Need], edit untold: List<Int>, edit rng: random.Rng) -> Role {
  var told = List<Story>(), rumoured = List<Size>()
  for index, need in needs {
    at = untold.find_where(next => stories[next].fits(need))
      else panic("there are stories to spare")
    story = stories[untold.remove(at)]
    if story.rumour is not none { rumoured.push(index) }
    told.push(story)
  }

  Role { person, stories: told, private: rumoured[rng.below(rumoured.size)] }
}

fn trader(plot: Plot, side: Side, own: Role, other: Role) -> Trader {
  (person, means) = (own.person, plot.facts.means)
  var concerns = List<Concern>(), regrets = List<Text>()
  for index, need in plot.facts.needs(side) {
    story = own.stories[index]
    concerns.push(story.concern(person, need, is_private: index == own.private))
    if story.regret is some(regret) and shortfall(means, Deal {}, side, need) is not none {
      regrets.push(person.fill(regret))
    }
  }

  terms = match side {
    :seller => asking(plot.seller_terms)
    :buyer => offering(plot.buyer_terms)
  }

  rumour = other.stories[other.private].rumour else panic("a private story has a rumour")
  Trader {
    name: person.name,
    gender: person.gender,
    look: person.look,
    demand: person.demand.replace("<terms>", other.person.fill(terms)),
    stated_terms: plot.stated_terms(side),
    over_tea: person.over_tea,
    assent: person.assent,
    answers: answers(person, plot, side)
      .filter(((topic, _)) => { not concerns.any(concern => concern.topics.has(topic)) }),
    concerns,
    gossip: other.person.fill("{person.gossip} {rumour}"),
    without_deal: regrets.join(" "),
  }
}

fn answers(person: Person, plot: Plot, side: Side) -> List<(Topic, Text)> {
  stock = plot.facts.means.stock(side)
  owned = if stock == Stock {} { "no animals" } else { wording.stock(plot.facts.means, side) }
  [
    (:family, person.family),
    (:milk, person.milk),
    (:road, if stock.has_lorry { "{person.road} My lorry is outside." } else { person.road }),
    (:trust, person.trust),
    (:herd, person.herd.replace("<stock>", owned)),
  ]
}

// Returns the words for each kind of animal that's sold, as in "a milk camel" and "4 goats".
fn sold(pledge: Pledge) -> List<Text> {
  Animal.all.filter(kind => pledge.lot(kind).sale.count > 0).map(kind => {
    count = pledge.lot(kind).sale.count
    if count == 1 { "a {kind.noun}" } else { animals(count, kind) }
  })
}

// These two put a draft's stated terms into words. Their pronouns are the other trader's.
fn asking(terms: Deal) -> Text {
  price = listed([dollars(terms.paid_today)] + sold(terms.buyer))
  goods =
    terms.seller.lots.first_where(lot => lot.sale.count > 0) else panic("something is for sale")
  "I want {price} from <him> today, for {listed(sold(terms.seller))}. "
    + "<He> can collect {on_day(goods.sale.day)}."
}

fn offering(terms: Deal) -> Text {
  later = if terms.paid_later > 0 {
    " and {dollars(terms.paid_later)} {on_day(terms.due)}"
  } else {
    ""
  }

  vouching = if terms.seller.vouches { ", and <he> vouches for what <he> sells" } else { "" }
  "I'll pay {dollars(terms.paid_today)} today{later}, for {listed(sold(terms.seller))}. "
    + "I take delivery today{vouching}."
}

// Points to each thing that the solution relies on, and gives away no sum, count or day.
fn advice(plot: Plot, seller: Str, buyer: Str) -> Text {
  deal = plot.solution
  var tips = List<Text>()
  for (side, giver) in [(Side.seller, seller), (Side.buyer, buyer)] {
    pledge = deal.pledge(side)
    for kind in Animal.all {
      lot = pledge.lot(kind)
      if lot.sale.day > 0 { tips.push("The {kind.noun} can change hands later.") }
      if lot.loan.count > 0 {
        lent = if lot.loan.count == 1 { "a {kind.noun}" } else { "{kind.noun}s" }
        tips.push("{giver} can lend {lent}, and lose nothing by it.")
      }

      if lot.sale.count > 0 and side == :buyer {
        tips.push("{giver} has more than money to pay with: what is a {kind.noun} worth?")
      }
    }

    if pledge.gives_lift { tips.push("{giver}'s lorry can give a lift.") }
  }

  if plot.facts.buyer_needs.any(need => need.count == :vouched_camels) {
    tips.push("{seller} has a camel to spare, and so can vouch.")
  }

  if deal.paid_later > 0 {
    tips.push("Part of the price can wait for {buyer}'s savings.")
  }

  if deal.is_guaranteed { tips.push("{seller} would trust your guarantee.") }
  if deal.advance > 0 {
    tips.push("As for the cash, you can lend from your own purse.")
  }

  tips.join(" ")
}
